// Moves amounts such as rainfall between two climate grids, without losing any, and carries means
// such as temperatures.
//
// DESIGN.md says how the modules fit together, and which to read first.

pub module

import ./cover
import ./geometry
import ./means
import ./mesh
import ./weights

pub type Point = geometry.Point
pub type Width = geometry.Width
pub type Mesh = mesh.Mesh
pub type CellError = mesh.CellError
pub type DifferentWidths = mesh.DifferentWidths
pub type Weights = weights.Weights
pub type Weight = weights.Weight
pub type Transfer = weights.Transfer
pub type TransferError = weights.TransferError
pub type MeanWeights = means.MeanWeights
pub type Mean = cover.Mean
pub type MeanError = means.MeanError
