// The plane that tiles are laid in. Its unit is a tile's edge, and y points up.

pub data Point { x: F64, y: F64 }

pub Point is vector
