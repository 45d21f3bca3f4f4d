// Decides which video frames a call server should forward, drop or request again, from their
// numbers, layers and dependencies alone.

pub module

must not panic

import ./core/frames
import ./core/plan
import ./core/requester
import ./core/stream
import ./core/viewer

pub type FrameNumber = frames.FrameNumber
pub type Layer = frames.Layer
pub type Frame = frames.Frame
pub type Frames = frames.Frames

pub type Stream = stream.Stream
pub type Arrival = stream.Arrival

pub type Viewer = viewer.Viewer
pub type Patience = viewer.Patience
pub type Plan = plan.Plan

pub type Requester = requester.Requester
pub type MaxTries = requester.MaxTries
