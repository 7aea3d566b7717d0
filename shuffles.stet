// The imperfect shuffles that real hands produce, and measures of how much order they leave behind.

pub module

import ./moves
import ./records

pub type Move = moves.Move
pub type Packet = moves.Packet
pub type ClumpSize = moves.ClumpSize
pub type PileCount = moves.PileCount
pub type Record = records.Record
pub type WrongSize = records.WrongSize
