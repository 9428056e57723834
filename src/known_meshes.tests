// Whole meshes that the command has to give, byte for byte. A comma stands for a line's end, so a
// quad fits on a line.
import ./mesh_model

fn file(vertices: Int, triangles: Int, body: Str) -> Text {
  mesh_model.header(vertices, triangles) + body.replace(", ", "\n") + "\n"
}

// One white voxel.
pub fn white_cube() -> Text {
  body = """
    1 0 1 153 153 153 0, 1 0 0 153 153 153 0, 1 1 0 153 153 153 0, 1 1 1 153 153 153 0
    0 0 0 153 153 153 0, 0 0 1 153 153 153 0, 0 1 1 153 153 153 0, 0 1 0 153 153 153 0
    0 1 1 255 255 255 0, 1 1 1 255 255 255 0, 1 1 0 255 255 255 0, 0 1 0 255 255 255 0
    0 0 0 124 124 124 0, 1 0 0 124 124 124 0, 1 0 1 124 124 124 0, 0 0 1 124 124 124 0
    0 0 1 194 194 194 0, 1 0 1 194 194 194 0, 1 1 1 194 194 194 0, 0 1 1 194 194 194 0
    1 0 0 194 194 194 0, 0 0 0 194 194 194 0, 0 1 0 194 194 194 0, 1 1 0 194 194 194 0
    3 0 1 2, 3 2 3 0, 3 4 5 6, 3 6 7 4, 3 8 9 10, 3 10 11 8
    3 12 13 14, 3 14 15 12, 3 16 17 18, 3 18 19 16, 3 20 21 22, 3 22 23 20
    """
  file(24, 12, body)
}

// A brick on the corner of a floor of 2 by 2.
pub fn post() -> Text {
  body = """
    0 0 0 130 127 120 0, 0 0 1 130 127 120 0, 0 1 1 130 127 120 0, 0 1 0 130 127 120 0
    0 0 0 104 102 96 0, 1 0 0 104 102 96 0, 1 0 1 104 102 96 0, 0 0 1 104 102 96 0
    1 0 0 165 161 153 0, 0 0 0 165 161 153 0, 0 1 0 165 161 153 0, 1 1 0 165 161 153 0
    2 0 1 130 127 120 0, 2 0 0 130 127 120 0, 2 1 0 130 127 120 0, 2 1 1 130 127 120 0
    1 1 1 179 176 173 1, 2 1 1 217 212 202 0, 2 1 0 217 212 202 0, 1 1 0 179 176 173 1
    1 0 0 104 102 96 0, 2 0 0 104 102 96 0, 2 0 1 104 102 96 0, 1 0 1 104 102 96 0
    2 0 0 165 161 153 0, 1 0 0 165 161 153 0, 1 1 0 165 161 153 0, 2 1 0 165 161 153 0
    0 0 1 130 127 120 0, 0 0 2 130 127 120 0, 0 1 2 130 127 120 0, 0 1 1 130 127 120 0
    0 1 2 217 212 202 0, 1 1 2 217 212 202 0, 1 1 1 179 176 173 1, 0 1 1 179 176 173 1
    0 0 1 104 102 96 0, 1 0 1 104 102 96 0, 1 0 2 104 102 96 0, 0 0 2 104 102 96 0
    0 0 2 165 161 153 0, 1 0 2 165 161 153 0, 1 1 2 165 161 153 0, 0 1 2 165 161 153 0
    2 0 2 130 127 120 0, 2 0 1 130 127 120 0, 2 1 1 130 127 120 0, 2 1 2 130 127 120 0
    1 1 2 217 212 202 0, 2 1 2 217 212 202 0, 2 1 1 217 212 202 0, 1 1 1 179 176 173 1
    1 0 1 104 102 96 0, 2 0 1 104 102 96 0, 2 0 2 104 102 96 0, 1 0 2 104 102 96 0
    1 0 2 165 161 153 0, 2 0 2 165 161 153 0, 2 1 2 165 161 153 0, 1 1 2 165 161 153 0
    1 1 1 84 53 41 2, 1 1 0 110 69 52 1, 1 2 0 134 84 62 0, 1 2 1 134 84 62 0
    0 1 0 134 84 62 0, 0 1 1 134 84 62 0, 0 2 1 134 84 62 0, 0 2 0 134 84 62 0
    0 2 1 224 144 108 0, 1 2 1 224 144 108 0, 1 2 0 224 144 108 0, 0 2 0 224 144 108 0
    0 1 1 140 89 68 1, 1 1 1 108 69 55 2, 1 2 1 170 108 80 0, 0 2 1 170 108 80 0
    1 1 0 170 108 80 0, 0 1 0 170 108 80 0, 0 2 0 170 108 80 0, 1 2 0 170 108 80 0
    3 0 1 2, 3 2 3 0, 3 4 5 6, 3 6 7 4, 3 8 9 10, 3 10 11 8
    3 12 13 14, 3 14 15 12, 3 16 17 18, 3 18 19 16, 3 20 21 22, 3 22 23 20
    3 24 25 26, 3 26 27 24, 3 28 29 30, 3 30 31 28, 3 32 33 34, 3 34 35 32
    3 36 37 38, 3 38 39 36, 3 40 41 42, 3 42 43 40, 3 44 45 46, 3 46 47 44
    3 48 49 50, 3 50 51 48, 3 52 53 54, 3 54 55 52, 3 56 57 58, 3 58 59 56
    3 61 62 63, 3 63 60 61, 3 64 65 66, 3 66 67 64, 3 68 69 70, 3 70 71 68
    3 72 73 74, 3 74 75 72, 3 76 77 78, 3 78 79 76
    """
  file(80, 40, body)
}

// A box of 3 by 2 by 2.
pub fn merged_box() -> Text {
  body = """
    0 0 0 130 127 120 0, 0 0 2 130 127 120 0, 0 2 2 130 127 120 0, 0 2 0 130 127 120 0
    0 0 0 104 102 96 0, 3 0 0 104 102 96 0, 3 0 2 104 102 96 0, 0 0 2 104 102 96 0
    3 0 0 165 161 153 0, 0 0 0 165 161 153 0, 0 2 0 165 161 153 0, 3 2 0 165 161 153 0
    3 0 2 130 127 120 0, 3 0 0 130 127 120 0, 3 2 0 130 127 120 0, 3 2 2 130 127 120 0
    0 0 2 165 161 153 0, 3 0 2 165 161 153 0, 3 2 2 165 161 153 0, 0 2 2 165 161 153 0
    0 2 2 217 212 202 0, 3 2 2 217 212 202 0, 3 2 0 217 212 202 0, 0 2 0 217 212 202 0
    3 0 1 2, 3 2 3 0, 3 4 5 6, 3 6 7 4, 3 8 9 10, 3 10 11 8
    3 12 13 14, 3 14 15 12, 3 16 17 18, 3 18 19 16, 3 20 21 22, 3 22 23 20
    """
  file(24, 12, body)
}

// A floor with a notch, and two characters of one color.
pub fn merged_lawn() -> Text {
  body = """
    1 0 0 87 117 62 0, 1 0 1 70 96 52 1, 1 1 1 70 96 52 1, 1 1 0 87 117 62 0
    1 1 2 148 196 108 0, 3 1 2 148 196 108 0, 3 1 0 148 196 108 0, 1 1 0 148 196 108 0
    1 0 0 69 93 48 0, 3 0 0 69 93 48 0, 3 0 2 69 93 48 0, 1 0 2 69 93 48 0
    3 0 0 111 148 80 0, 1 0 0 111 148 80 0, 1 1 0 111 148 80 0, 3 1 0 111 148 80 0
    3 0 2 87 117 62 0, 3 0 0 87 117 62 0, 3 1 0 87 117 62 0, 3 1 2 87 117 62 0
    0 0 1 87 117 62 0, 0 0 3 87 117 62 0, 0 1 3 87 117 62 0, 0 1 1 87 117 62 0
    0 1 3 148 196 108 0, 1 1 3 148 196 108 0, 1 1 1 148 196 108 0, 0 1 1 148 196 108 0
    0 0 1 69 93 48 0, 1 0 1 69 93 48 0, 1 0 3 69 93 48 0, 0 0 3 69 93 48 0
    1 0 1 91 123 68 1, 0 0 1 111 148 80 0, 0 1 1 111 148 80 0, 1 1 1 91 123 68 1
    0 0 3 111 148 80 0, 2 0 3 111 148 80 0, 2 1 3 111 148 80 0, 0 1 3 111 148 80 0
    1 1 3 148 196 108 0, 2 1 3 148 196 108 0, 2 1 2 148 196 108 0, 1 1 2 148 196 108 0
    1 0 2 69 93 48 0, 2 0 2 69 93 48 0, 2 0 3 69 93 48 0, 1 0 3 69 93 48 0
    3 0 3 87 117 62 0, 3 0 2 87 117 62 0, 3 1 2 87 117 62 0, 3 1 3 87 117 62 0
    2 1 3 148 196 108 0, 3 1 3 148 196 108 0, 3 1 2 148 196 108 0, 2 1 2 148 196 108 0
    2 0 2 69 93 48 0, 3 0 2 69 93 48 0, 3 0 3 69 93 48 0, 2 0 3 69 93 48 0
    2 0 3 111 148 80 0, 3 0 3 111 148 80 0, 3 1 3 111 148 80 0, 2 1 3 111 148 80 0
    3 0 1 2, 3 2 3 0, 3 4 5 6, 3 6 7 4, 3 8 9 10, 3 10 11 8
    3 12 13 14, 3 14 15 12, 3 16 17 18, 3 18 19 16, 3 20 21 22, 3 22 23 20
    3 24 25 26, 3 26 27 24, 3 28 29 30, 3 30 31 28, 3 32 33 34, 3 34 35 32
    3 36 37 38, 3 38 39 36, 3 40 41 42, 3 42 43 40, 3 44 45 46, 3 46 47 44
    3 48 49 50, 3 50 51 48, 3 52 53 54, 3 54 55 52, 3 56 57 58, 3 58 59 56
    3 60 61 62, 3 62 63 60
    """
  file(64, 32, body)
}

// A floor of 5 by 3, with a wall along its north edge.
pub fn merged_wall() -> Text {
  body = """
    0 0 0 130 127 120 0, 0 0 3 130 127 120 0, 0 1 3 130 127 120 0, 0 1 0 130 127 120 0
    0 0 0 104 102 96 0, 5 0 0 104 102 96 0, 5 0 3 104 102 96 0, 0 0 3 104 102 96 0
    5 0 0 165 161 153 0, 0 0 0 165 161 153 0, 0 1 0 165 161 153 0, 5 1 0 165 161 153 0
    5 0 3 130 127 120 0, 5 0 0 130 127 120 0, 5 1 0 130 127 120 0, 5 1 3 130 127 120 0
    0 1 2 217 212 202 0, 1 1 2 217 212 202 0, 1 1 1 140 139 144 2, 0 1 1 179 176 173 1
    1 1 2 217 212 202 0, 4 1 2 217 212 202 0, 4 1 1 140 139 144 2, 1 1 1 140 139 144 2
    4 1 2 217 212 202 0, 5 1 2 217 212 202 0, 5 1 1 179 176 173 1, 4 1 1 140 139 144 2
    0 1 3 217 212 202 0, 5 1 3 217 212 202 0, 5 1 2 217 212 202 0, 0 1 2 217 212 202 0
    0 0 3 165 161 153 0, 5 0 3 165 161 153 0, 5 1 3 165 161 153 0, 0 1 3 165 161 153 0
    0 1 0 134 84 62 0, 0 1 1 134 84 62 0, 0 2 1 134 84 62 0, 0 2 0 134 84 62 0
    0 2 1 224 144 108 0, 5 2 1 224 144 108 0, 5 2 0 224 144 108 0, 0 2 0 224 144 108 0
    0 1 1 140 89 68 1, 1 1 1 108 69 55 2, 1 2 1 170 108 80 0, 0 2 1 170 108 80 0
    5 1 0 170 108 80 0, 0 1 0 170 108 80 0, 0 2 0 170 108 80 0, 5 2 0 170 108 80 0
    1 1 1 108 69 55 2, 4 1 1 108 69 55 2, 4 2 1 170 108 80 0, 1 2 1 170 108 80 0
    5 1 1 134 84 62 0, 5 1 0 134 84 62 0, 5 2 0 134 84 62 0, 5 2 1 134 84 62 0
    4 1 1 108 69 55 2, 5 1 1 140 89 68 1, 5 2 1 170 108 80 0, 4 2 1 170 108 80 0
    3 0 1 2, 3 2 3 0, 3 4 5 6, 3 6 7 4, 3 8 9 10, 3 10 11 8
    3 12 13 14, 3 14 15 12, 3 17 18 19, 3 19 16 17, 3 20 21 22, 3 22 23 20
    3 24 25 26, 3 26 27 24, 3 28 29 30, 3 30 31 28, 3 32 33 34, 3 34 35 32
    3 36 37 38, 3 38 39 36, 3 40 41 42, 3 42 43 40, 3 44 45 46, 3 46 47 44
    3 48 49 50, 3 50 51 48, 3 52 53 54, 3 54 55 52, 3 56 57 58, 3 58 59 56
    3 61 62 63, 3 63 60 61
    """
  file(64, 32, body)
}

// A slab of 3 by 2, which a box picks out from between two walls.
pub fn boxed_slab() -> Text {
  body = """
    1 0 3 134 84 62 0, 1 0 5 134 84 62 0, 1 1 5 134 84 62 0, 1 1 3 134 84 62 0
    1 1 5 224 144 108 0, 4 1 5 224 144 108 0, 4 1 3 224 144 108 0, 1 1 3 224 144 108 0
    1 0 3 108 67 48 0, 4 0 3 108 67 48 0, 4 0 5 108 67 48 0, 1 0 5 108 67 48 0
    4 0 3 170 108 80 0, 1 0 3 170 108 80 0, 1 1 3 170 108 80 0, 4 1 3 170 108 80 0
    4 0 5 134 84 62 0, 4 0 3 134 84 62 0, 4 1 3 134 84 62 0, 4 1 5 134 84 62 0
    1 0 5 170 108 80 0, 4 0 5 170 108 80 0, 4 1 5 170 108 80 0, 1 1 5 170 108 80 0
    3 0 1 2, 3 2 3 0, 3 4 5 6, 3 6 7 4, 3 8 9 10, 3 10 11 8
    3 12 13 14, 3 14 15 12, 3 16 17 18, 3 18 19 16, 3 20 21 22, 3 22 23 20
    """
  file(24, 12, body)
}
