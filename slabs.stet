// A size-class allocator that moves pages to the classes that need them.

pub module

import ./config

pub type BlockSize = config.BlockSize

pub type Config = config.Config
pub type SizeClass = config.SizeClass
pub type ConfigError = config.ConfigError
