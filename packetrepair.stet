// Repairs bursts of packet loss within a fixed delay, without resending anything.

pub module

import ./core/code
import ./core/ledger
import ./core/player
import ./core/receiver
import ./core/sender
import ./core/wire

pub type Code = code.Code
pub type BadSettings = code.BadSettings
pub type Count = code.Count
pub type PayloadSize = code.PayloadSize
pub type Sequence = wire.Sequence

pub type Sender = sender.Sender
pub type TooLarge = sender.TooLarge

pub type Receiver = receiver.Receiver
pub type Event = receiver.Event
pub type Gap = ledger.Gap
pub type Refusal = receiver.Refusal

pub type Player = player.Player
pub type BadLags = player.BadLags
pub type Tick = player.Tick
pub type Answer = player.Answer
pub type Played = player.Played
pub type Held = player.Held
