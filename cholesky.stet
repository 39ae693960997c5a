// Factors sparse symmetric positive definite matrices.

pub module
