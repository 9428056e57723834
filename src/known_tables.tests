// Whole tables that the command has to give, byte for byte.

// One voxel, a step east of the origin.
pub const lone = """
  x,y,z,side,material,ao0,ao1,ao2,ao3,split
  1,0,0,east,#,0,0,0,0,0
  1,0,0,west,#,0,0,0,0,0
  1,0,0,top,#,0,0,0,0,0
  1,0,0,bottom,#,0,0,0,0,0
  1,0,0,south,#,0,0,0,0,0
  1,0,0,north,#,0,0,0,0,0

  """

// The middle one of three voxels that stand apart, which a box picks out.
pub const boxed_brick = """
  x,y,z,side,material,ao0,ao1,ao2,ao3,split
  3,0,0,east,b,0,0,0,0,0
  3,0,0,west,b,0,0,0,0,0
  3,0,0,top,b,0,0,0,0,0
  3,0,0,bottom,b,0,0,0,0,0
  3,0,0,south,b,0,0,0,0,0
  3,0,0,north,b,0,0,0,0,0

  """

// A step that floats between other layers, which a box picks out.
pub const boxed_layers = """
  x,y,z,side,material,ao0,ao1,ao2,ao3,split
  0,3,0,west,#,0,0,0,0,0
  0,3,0,bottom,#,0,0,0,0,0
  0,3,0,south,#,0,0,0,0,0
  0,3,0,north,#,0,0,0,0,0
  1,3,0,east,#,0,0,0,0,0
  1,3,0,top,#,1,0,0,1,0
  1,3,0,bottom,#,0,0,0,0,0
  1,3,0,south,#,0,0,0,0,0
  1,3,0,north,#,0,0,0,0,0
  0,4,0,east,b,1,1,0,0,0
  0,4,0,west,b,0,0,0,0,0
  0,4,0,top,b,0,0,0,0,0
  0,4,0,south,b,0,0,0,0,0
  0,4,0,north,b,0,0,0,0,0

  """

// Two voxels in a row, and a third on the first.
pub const step = """
  x,y,z,side,material,ao0,ao1,ao2,ao3,split
  0,0,0,west,#,0,0,0,0,0
  0,0,0,bottom,#,0,0,0,0,0
  0,0,0,south,#,0,0,0,0,0
  0,0,0,north,#,0,0,0,0,0
  1,0,0,east,#,0,0,0,0,0
  1,0,0,top,#,1,0,0,1,0
  1,0,0,bottom,#,0,0,0,0,0
  1,0,0,south,#,0,0,0,0,0
  1,0,0,north,#,0,0,0,0,0
  0,1,0,east,#,1,1,0,0,0
  0,1,0,west,#,0,0,0,0,0
  0,1,0,top,#,0,0,0,0,0
  0,1,0,south,#,0,0,0,0,0
  0,1,0,north,#,0,0,0,0,0

  """

// A stone, and a brick to its east.
pub const pair = """
  x,y,z,side,material,ao0,ao1,ao2,ao3,split
  0,0,0,west,#,0,0,0,0,0
  0,0,0,top,#,0,0,0,0,0
  0,0,0,bottom,#,0,0,0,0,0
  0,0,0,south,#,0,0,0,0,0
  0,0,0,north,#,0,0,0,0,0
  1,0,0,east,b,0,0,0,0,0
  1,0,0,top,b,0,0,0,0,0
  1,0,0,bottom,b,0,0,0,0,0
  1,0,0,south,b,0,0,0,0,0
  1,0,0,north,b,0,0,0,0,0

  """

// A brick on a stone.
pub const stack = """
  x,y,z,side,material,ao0,ao1,ao2,ao3,split
  0,0,0,east,#,0,0,0,0,0
  0,0,0,west,#,0,0,0,0,0
  0,0,0,bottom,#,0,0,0,0,0
  0,0,0,south,#,0,0,0,0,0
  0,0,0,north,#,0,0,0,0,0
  0,1,0,east,b,0,0,0,0,0
  0,1,0,west,b,0,0,0,0,0
  0,1,0,top,b,0,0,0,0,0
  0,1,0,south,b,0,0,0,0,0
  0,1,0,north,b,0,0,0,0,0

  """

// The south-east corner of a floor, which a box picks out from under the voxels that shade it.
pub const boxed_corner = """
  x,y,z,side,material,ao0,ao1,ao2,ao3,split
  1,0,1,top,#,3,3,3,3,0
  1,0,1,bottom,#,0,0,0,0,0
  2,0,1,east,#,0,0,0,0,0
  2,0,1,bottom,#,0,0,0,0,0
  1,0,2,bottom,#,0,0,0,0,0
  1,0,2,south,#,0,0,0,0,0
  2,0,2,east,#,0,0,0,0,0
  2,0,2,top,#,1,0,1,3,0
  2,0,2,bottom,#,0,0,0,0,0
  2,0,2,south,#,0,0,0,0,0

  """

// Three voxels whose characters also mean something in a CSV or in a color's line.
pub const odd_characters = """
  x,y,z,side,material,ao0,ao1,ao2,ao3,split
  0,0,0,east,",",1,0,0,1,0
  0,0,0,west,",",0,0,0,0,0
  0,0,0,top,",",0,0,0,0,0
  0,0,0,bottom,",",0,0,0,0,0
  0,0,0,south,",",0,1,1,0,0
  0,0,0,north,",",0,0,0,0,0
  1,0,1,east,\"\"\"\",0,0,0,0,0
  1,0,1,west,\"\"\"\",1,0,0,1,0
  1,0,1,top,\"\"\"\",0,0,0,0,0
  1,0,1,bottom,\"\"\"\",0,0,0,0,0
  1,0,1,south,\"\"\"\",0,0,0,0,0
  1,0,1,north,\"\"\"\",0,1,1,0,0
  0,2,1,east,=,0,0,0,0,0
  0,2,1,west,=,0,0,0,0,0
  0,2,1,top,=,0,0,0,0,0
  0,2,1,bottom,=,0,0,0,0,0
  0,2,1,south,=,0,0,0,0,0
  0,2,1,north,=,0,0,0,0,0

  """
