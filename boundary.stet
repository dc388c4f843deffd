// Simplifies a surveyor's positions into a boundary line, as they arrive.

pub module

import ./src/grid

pub type Distance = grid.Distance

pub type Coordinate = grid.Coordinate

pub type Point = grid.Point
