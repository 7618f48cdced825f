501-504 > 11-14
600 > 20, 22
