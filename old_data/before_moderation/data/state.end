
853247772 18426 32 2 9304
