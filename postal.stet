// Rewrites freely typed street addresses into a standard mailing form and a matching key.

pub module
