# cholesky

A Stet package that factors sparse symmetric positive definite matrices. SPEC.md says what it's for.
