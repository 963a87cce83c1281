
3702426790 17173 26 3 7745
