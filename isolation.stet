// Tests whether a store isolates transactions as it claims.

pub module
