// Reads a folder of breakdown sheets, and writes a stripboard file.

pub module

must only panic explicitly

import ./src/scene

pub type Scene = scene.Scene
pub type Eighths = scene.Eighths
pub type Setting = scene.Setting
pub type Time = scene.Time
pub type Color = scene.Color
