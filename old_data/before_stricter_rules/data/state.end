
1284678844 8322 7 3 7834
