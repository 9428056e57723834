// Whole pictures that the command has to give, byte for byte.

// A brick in the corner of a floor, with diagonals. A voxel outside the box shades its top.
pub const boxed_brick = """
  <svg xmlns='http://www.w3.org/2000/svg' viewBox='-59.71 -32 119.43 128' style='background:#1d2330' stroke-width='1.5' stroke-linejoin='round'>
  <rect x='-59.71' y='-32' width='119.43' height='128' fill='#1d2330'/>
  <defs><g id='t0'>
  <polygon points='0,32 27.71,16 27.71,-16' fill='#86543e' stroke='#86543e' vector-effect='non-scaling-stroke'/>
  <polygon points='27.71,-16 0,0 0,32' fill='#86543e' stroke='#86543e' vector-effect='non-scaling-stroke'/>
  <path d='M0,32 27.71,16 27.71,-16 0,0z' fill='none' stroke='#000' stroke-opacity='0.3' stroke-width='0.6'/>
  <line x1='0' y1='32' x2='27.71' y2='-16' stroke='#ffffff' stroke-opacity='0.55' stroke-width='0.6'/>
  </g></defs>
  <use href='#t0' x='0' y='32'/>
  <defs><g id='t1'>
  <polygon points='-27.71,-16 0,0 27.71,-16' fill='#e0906c' stroke='#e0906c' vector-effect='non-scaling-stroke'/>
  <linearGradient id='t1-1' gradientUnits='userSpaceOnUse' x1='27.71' y1='-16' x2='27.71' y2='-64'>
  <stop offset='0' stop-color='#e0906c'/><stop offset='0.3333' stop-color='#b9775c'/>
  <stop offset='0.6667' stop-color='#905d4b'/><stop offset='1' stop-color='#65423a'/>
  </linearGradient>
  <polygon points='27.71,-16 0,-32 -27.71,-16' fill='url(#t1-1)' stroke='url(#t1-1)' vector-effect='non-scaling-stroke'/>
  <path d='M-27.71,-16 0,0 27.71,-16 0,-32z' fill='none' stroke='#000' stroke-opacity='0.3' stroke-width='0.6'/>
  <line x1='-27.71' y1='-16' x2='27.71' y2='-16' stroke='#ff2d75' stroke-width='1.2'/>
  </g></defs>
  <use href='#t1' x='0' y='32'/>
  <defs><g id='t2'>
  <polygon points='-27.71,16 0,32 0,0' fill='#aa6c50' stroke='#aa6c50' vector-effect='non-scaling-stroke'/>
  <polygon points='0,0 -27.71,-16 -27.71,16' fill='#aa6c50' stroke='#aa6c50' vector-effect='non-scaling-stroke'/>
  <path d='M-27.71,16 0,32 0,0 -27.71,-16z' fill='none' stroke='#000' stroke-opacity='0.3' stroke-width='0.6'/>
  <line x1='-27.71' y1='16' x2='0' y2='0' stroke='#ffffff' stroke-opacity='0.55' stroke-width='0.6'/>
  </g></defs>
  <use href='#t2' x='0' y='32'/>
  </svg>

  """

// A stone and a brick to its east, seen from the north-west.
pub const pair_from_nw = """
  <svg xmlns='http://www.w3.org/2000/svg' viewBox='-87.43 -112 147.14 144' style='background:#1d2330' stroke-width='1.5' stroke-linejoin='round'>
  <rect x='-87.43' y='-112' width='147.14' height='144' fill='#1d2330'/>
  <defs><g id='t0'>
  <polygon points='27.71,-48 0,-64 -27.71,-48' fill='#e0906c' stroke='#e0906c' vector-effect='non-scaling-stroke'/>
  <polygon points='-27.71,-48 0,-32 27.71,-48' fill='#e0906c' stroke='#e0906c' vector-effect='non-scaling-stroke'/>
  </g></defs>
  <use href='#t0' x='-27.71' y='-16'/>
  <defs><g id='t1'>
  <polygon points='-27.71,-16 0,0 0,-32' fill='#aa6c50' stroke='#aa6c50' vector-effect='non-scaling-stroke'/>
  <polygon points='0,-32 -27.71,-48 -27.71,-16' fill='#aa6c50' stroke='#aa6c50' vector-effect='non-scaling-stroke'/>
  </g></defs>
  <use href='#t1' x='-27.71' y='-16'/>
  <defs><g id='t2'>
  <polygon points='0,0 27.71,-16 27.71,-48' fill='#827f78' stroke='#827f78' vector-effect='non-scaling-stroke'/>
  <polygon points='27.71,-48 0,-32 0,0' fill='#827f78' stroke='#827f78' vector-effect='non-scaling-stroke'/>
  </g></defs>
  <use href='#t2' x='0' y='0'/>
  <defs><g id='t3'>
  <polygon points='27.71,-48 0,-64 -27.71,-48' fill='#d9d4ca' stroke='#d9d4ca' vector-effect='non-scaling-stroke'/>
  <polygon points='-27.71,-48 0,-32 27.71,-48' fill='#d9d4ca' stroke='#d9d4ca' vector-effect='non-scaling-stroke'/>
  </g></defs>
  <use href='#t3' x='0' y='0'/>
  <defs><g id='t4'>
  <polygon points='-27.71,-16 0,0 0,-32' fill='#a5a199' stroke='#a5a199' vector-effect='non-scaling-stroke'/>
  <polygon points='0,-32 -27.71,-48 -27.71,-16' fill='#a5a199' stroke='#a5a199' vector-effect='non-scaling-stroke'/>
  </g></defs>
  <use href='#t4' x='0' y='0'/>
  </svg>

  """
