// The imperfect shuffles that real hands produce, and measures of how much order they leave behind.

pub module

import ./moves
import ./records
import ./steps

pub type Move = moves.Move
pub type Packet = moves.Packet
pub type ClumpSize = moves.ClumpSize
pub type PileCount = moves.PileCount
pub type Record = records.Record
pub type WrongSize = records.WrongSize
pub type Step = steps.Step
pub type Clumsiness = steps.Clumsiness
pub type BadRandomNumber = steps.BadRandomNumber
