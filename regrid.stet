// Moves amounts such as rainfall between two climate grids, without losing any.

pub module

import ./geometry
import ./mesh
import ./weights

pub type Point = geometry.Point
pub type Width = geometry.Width
pub type Mesh = mesh.Mesh
pub type CellError = mesh.CellError
pub type Weights = weights.Weights
pub type Weight = weights.Weight
pub type DifferentWidths = weights.DifferentWidths
pub type Transfer = weights.Transfer
pub type TransferError = weights.TransferError
