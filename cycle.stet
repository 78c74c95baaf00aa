// Finds where a repeatedly applied function starts to loop.

pub module
