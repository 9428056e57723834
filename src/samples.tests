// Small levels for generated tests. They're dense, so that most corners have neighbors.
import ./level { Level, Material, Point }

pub const size = 4

pub type Sample = [[[Bool; 4]; 4]; 4]

// Each column has a material of its own, so a face that's given the wrong one is noticed.
pub fn level_of(sample: Sample) -> Level {
  Level {
    layers: sample.map(layer => List.filled_by(size, z => List.filled_by(size, x => if layer[z][x] {
      Material.of('a' + z * size + x)
    } else {
      none
    }))),
  }
}

// Every cell of a sample, ordered by y, z and x.
pub fn cells() -> List<Point> {
  List.filled_by(size.pow(3), i => Point { x: i % size, y: i / size / size, z: i / size % size })
}
