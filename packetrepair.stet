// Repairs bursts of packet loss within a fixed delay, without resending anything.

pub module

import ./core/code

pub type PayloadSize = code.PayloadSize

pub type Count = code.Count

pub type Code = code.Code
pub type BadSettings = code.BadSettings
