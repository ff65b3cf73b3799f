// Reorders a list so that items that share a key stay apart, such as the songs of one band.

pub module
