// Checks that distant data and parity shards agree, by exchanging short algebraic signatures.

pub module

import ./erasure_code
import ./layout
import ./signer
import ./verdict
import ./wire

pub type ErasureCode = erasure_code.ErasureCode
pub type BadCode = erasure_code.BadCode
pub type Layout = layout.Layout
pub type BlockSize = layout.BlockSize
pub type Blocks = layout.Blocks
pub type Span = wire.Span
pub type Generation = verdict.Generation
pub type Signer = signer.Signer
