P6
160 210
255
F4(F4(F4(F4(F4(F4(F4(F4(F4(F4(F4(F4(F4(F4(F4(F4(F4(F4(F4(F4(F4(F4(F4(F4(F4(F4(F4(F4(F4(F4(F4(F4(F4(F4(F4(F4(F4(F4(F4(F4(F4(F4(F4(F4(F4(F4(F4(F4(F4(F4(F4(F4(F4(F4(F4(F4(F4(F4(F4(F4(F4(F4(F4(F4(F4(F4(F4(F4(F4(F4(F4(F4(F4(F4(F4(F4(F4(F4(F4(F4(F4(F4(F4(F4(F4(F4(F4(F4(F4(F4(F4(F4(F4(F4(F4(F4(F4(F4(F4(F4(F4(F4(F4(F4(F4(F4(F4(F4(F4(F4(F4(F4(F4(F4(F4(F4(F4(F4(F4(F4(F4(F4(F4(F4(F4(F4(F4(F4(F4(F4(F4(F4(F4(F4(F4(F4(F4(F4(F4(F4(F4(F4(F4(F4(F4(F4(F4(F4(F4(F4(F4(F4(F4(F4(F4(F4(F4(F4(F4(F4(F4(F4(F4(F4(F4(F4(F4(F4(F4(F4(F4(F4(F4(F4(F4(F4(F4(F4(F4(F4(F4(F4(F4(F4(F4(F4(F4(F4(F4(F4(F4(F4(F4(F4(F4(F4(F4(F4(F4(F4(F4(F4(F4(F4(F4(F4(F4(F4(F4(F4(F4(F4(F4(F4(F4(F4(F4(F4(F4(F4(F4(F4(F4(F4(F4(F4(F4(F4(F4(F4(F4(F4(F4(F4(F4(F4(F4(F4(F4(F4(F4(F4(F4(F4(F4(F4(F4(F4(F4(F4(F4(F4(F4(F4(F4(F4(F4(F4(F4(F4(F4(F4(F4(F4(F4(F4(F4(F4(F4(F4(F4(F4(F4(F4(F4(F4(F4(F4(F4(F4(F4(F4(F4(F4(F4(F4(F4(F4(F4(F4(F4(F4(F4(F4(F4(F4(F4(F4(F4(F4(F4(F4(F4(F4(F4(F4(F4(F4(F4(F4(F4(F4(F4(F4(F4(F4(F4(F4(F4(F4(F4(F4(F4(F4(F4(F4(F4(F4(F4(F4(F4(F4(F4(F4(F4(F4(F4(F4(F4(F4(F4(F4(F4(F4(F4(F4(F4(F4(F4(F4(F4(F4(F4(F4(F4(F4(F4(F4(F4(F4(F4(F4(F4(F4(F4(F4(F4(F4(F4(F4(F4(F4(F4(F4(F4(F4(F4(F4(F4(F4(F4(F4(F4(F4(F4(F4(F4(F4(F4(F4(F4(F4(F4(F4(F4(F4(F4(F4(F4(F4(F4(F4(F4(F4(F4(F4(F4(F4(F4(F4(F4(F4(F4(F4(F4(F4(F4(F4(F4(F4(F4(F4(F4(F4(F4(F4(F4(F4(F4(F4(F4(F4(F4(F4(F4(F4(F4(F4(F4(F4(F4(F4(F4(F4(F4(F4(F4(F4(F4(F4(F4(F4(F4(F4(F4(F4(F4(F4(F4(F4(F4(F4(F4(F4(F4(F4(F4(F4(F4(F4(F4(F4(F4(F4(F4(F4(F4(F4(F4(F4(F4(F4(F4(F4(F4(F4(F4(F4(F4(F4(F4(F4(F4(F4(F4(F4(F4(F4(F4(F4(F4(F4(F4(F4(F4(F4(F4(F4(F4(F4(F4(F4(F4(F4(F4(F4(F4(F4(F4(F4(F4(F4(F4(F4(F4(F4(F4(F4(F4(F4(F4(F4(F4(F4(F4(F4(F4(F4(F4(F4(F4(F4(F4(F4(F4(F4(F4(F4(F4(F4(F4(F4(F4(F4(F4(F4(F4(F4(F4(F4(F4(F4(F4(F4(F4(F4(F4(F4(F4(F4(F4(F4(F4(F4(F4(F4(F4(F4(F4(F4(F4(F4(F4(F4(F4(F4(F4(F4(F4(F4(F4(F4(F4(F4(F4(F4(F4(F4(F4(F4(F4(F4(F4(F4(F4(F4(F4(F4(F4(F4(F4(F4(F4(F4(F4(F4(F4(F4(F4(F4(F4(F4(F4(F4(F4(F4(F4(F4(F4(F4(F4(F4(F4(F4(F4(F4(F4(F4(F4(F4(F4(F4(F4(F4(F4(F4(F4(F4(F4(F4(F4(F4(F4(F4(F4(F4(F4(F4(F4(F4(F4(F4(F4(F4(F4(F4(F4(F4(F4(F4(F4(F4(F4(F4(F4(F4(F4(F4(F4(F4(F4(F4(F4(F4(F4(F4(F4(F4(F4(F4(F4(F4(F4(F4(F4(F4(F4(F4(F4(F4(F4(F4(F4(F4(F4(F4(F4(F4(F4(F4(F4(F4(F4(F4(F4(F4(F4(F4(F4(F4(F4(F4(F4(F4(F4(F4(F4(F4(F4(F4(F4(F4(F4(F4(F4(F4(F4(F4(F4(F4(F4(F4(F4(F4(F4(F4(F4(F4(F4(F4(F4(F4(F4(F4(F4(F4(F4(F4(F4(F4(F4(F4(F4(F4(F4(F4(F4(F4(F4(F4(F4(F4(F4(F4(F4(F4(F4(F4(F4(F4(F4(F4(F4(F4(F4(F4(F4(F4(F4(F4(F4(F4(F4(F4(F4(F4(F4(F4(F4(F4(F4(F4(F4(F4(F4(F4(F4(F4(F4(F4(F4(F4(F4(F4(F4(F4(F4(F4(F4(F4(F4(F4(F4(F4(F4(F4(F4(F4(F4(F4(F4(F4(F4(F4(F4(F4(F4(F4(F4(F4(F4(F4(F4(F4(F4(F4(F4(F4(F4(F4(F4(F4(F4(F4(F4(F4(F4(F4(F4(F4(F4(F4(F4(F4(F4(F4(F4(F4(F4(F4(F4(F4(F4(F4(F4(F4(F4(F4(F4(F4(F4(F4(F4(F4(F4(F4(F4(F4(F4(F4(F4(F4(F4(F4(F4(F4(F4(F4(F4(F4(F4(F4(F4(F4(F4(F4(F4(F4(F4(F4(F4(F4(F4(F4(F4(F4(F4(F4(F4(F4(F4(F4(F4(F4(F4(F4(F4(F4(F4(F4(F4(F4(F4(F4(F4(F4(F4(F4(F4(F4(F4(F4(F4(F4(F4(F4(F4(F4(F4(F4(F4(F4(F4(F4(F4(F4(F4(F4(F4(F4(F4(F4(F4(F4(F4(F4(F4(F4(F4(F4(F4(F4(F4(F4(F4(F4(F4(F4(F4(F4(F4(F4(F4(F4(F4(F4(F4(F4(F4(F4(F4(F4(F4(F4(F4(F4(F4(F4(F4(F4(F4(F4(F4(F4(F4(F4(F4(F4(F4(F4(F4(F4(F4(F4(F4(F4(F4(F4(F4(F4(F4(F4(F4(F4(F4(F4(F4(F4(F4(F4(F4(F4(F4(F4(F4(F4(F4(F4(F4(F4(F4(F4(F4(F4(F4(F4(F4(F4(F4(F4(F4(F4(F4(F4(F4(F4(F4(F4(F4(F4(F4(F4(F4(F4(F4(F4(F4(F4(F4(F4(F4(F4(F4(F4(F4(F4(F4(F4(F4(F4(F4(F4(F4(F4(F4(F4(F4(F4(F4(F4(F4(F4(F4(F4(F4(F4(F4(F4(F4(F4(F4(F4(F4(F4(F4(F4(F4(F4(F4(F4(F4(F4(F4(F4(F4(F4(F4(F4(F4(F4(F4(F4(F4(F4(F4(F4(F4(F4(F4(F4(F4(F4(F4(F4(F4(F4(F4(F4(F4(F4(F4(F4(F4(F4(F4(F4(F4(F4(F4(F4(F4(F4(F4(F4(F4(F4(F4(F4(F4(F4(F4(F4(F4(F4(F4(F4(F4(F4(F4(F4(F4(F4(F4(F4(F4(F4(F4(F4(F4(F4(F4(F4(F4(F4(F4(F4(F4(F4(F4(F4(F4(F4(F4(F4(F4(F4(F4(F4(F4(F4(F4(F4(F4(F4(F4(F4(F4(F4(F4(F4(F4(F4(F4(F4(F4(F4(F4(F4(F4(F4(F4(F4(F4(F4(F4(F4(F4(F4(F4(F4(F4(F4(F4(F4(F4(F4(F4(F4(F4(F4(F4(F4(F4(F4(F4(F4(F4(F4(F4(F4(F4(F4(F4(F4(F4(F4(F4(F4(F4(F4(F4(F4(F4(F4(F4(F4(F4(F4(F4(F4(F4(F4(F4(F4(F4(F4(F4(F4(F4(F4(F4(F4(F4(F4(F4(F4(F4(F4(F4(F4(F4(F4(F4(F4(F4(F4(F4(F4(F4(F4(F4(F4(F4(F4(F4(F4(F4(F4(F4(F4(F4(F4(F4(F4(F4(F4(F4(F4(F4(F4(F4(F4(F4(F4(F4(F4(F4(F4(F4(F4(F4(F4(F4(F4(F4(F4(F4(F4(F4(F4(F4(F4(F4(F4(F4(F4(F4(F4(F4(F4(F4(F4(F4(F4(F4(F4(F4(F4(F4(F4(F4(F4(F4(F4(F4(F4(F4(F4(F4(F4(F4(F4(F4(F4(F4(F4(F4(F4(F4(F4(F4(F4(F4(F4(F4(F4(F4(F4(F4(F4(F4(F4(F4(F4(F4(F4(F4(F4(F4(F4(F4(F4(F4(F4(F4(F4(F4(F4(F4(F4(F4(F4(F4(F4(F4(F4(F4(F4(F4(F4(F4(F4(F4(F4(F4(F4(F4(F4(F4(F4(F4(F4(F4(F4(F4(F4(F4(F4(F4(F4(F4(F4(F4(F4(F4(F4(F4(F4(F4(F4(F4(F4(F4(F4(F4(F4(F4(F4(F4(F4(F4(F4(F4(F4(F4(F4(F4(F4(F4(F4(F4(F4(F4(F4(F4(F4(F4(F4(F4(F4(F4(F4(F4(F4(F4(F4(F4(F4(F4(F4(F4(F4(F4(F4(F4(F4(F4(F4(F4(F4(F4(F4(F4(F4(F4(F4(F4(F4(F4(F4(F4(F4(F4(F4(F4(F4(F4(F4(F4(F4(F4(F4(F4(F4(F4(F4(F4(F4(F4(F4(F4(F4(F4(F4(F4(F4(F4(F4(F4(F4(F4(F4(F4(F4(F4(F4(F4(F4(F4(F4(F4(F4(F4(F4(F4(F4(F4(F4(F4(F4(F4(F4(F4(F4(F4(F4(F4(F4(F4(F4(F4(F4(F4(F4(F4(F4(F4(F4(F4(F4(F4(F4(F4(F4(F4(F4(F4(F4(F4(F4(F4(F4(F4(F4(F4(F4(F4(F4(F4(F4(F4(F4(F4(F4(F4(F4(F4(F4(F4(F4(F4(F4(F4(F4(F4(F4(F4(F4(F4(F4(F4(F4(F4(F4(F4(F4(F4(F4(F4(F4(F4(F4(F4(F4(F4(F4(F4(F4(F4(F4(F4(F4(F4(F4(F4(F4(F4(F4(F4(F4(F4(F4(F4(F4(F4(F4(F4(F4(F4(F4(F4(F4(F4(F4(F4(F4(F4(F4(F4(F4(F4(F4(F4(F4(F4(F4(F4(F4(F4(F4(F4(F4(F4(F4(F4(F4(F4(F4(F4(F4(F4(F4(F4(F4(F4(F4(F4(F4(F4(F4(F4(F4(F4(F4(F4(F4(F4(F4(F4(F4(F4(F4(F4(F4(F4(F4(F4(F4(F4(F4(F4(F4(F4(F4(F4(F4(F4(F4(F4(F4(F4(F4(F4(F4(F4(F4(F4(F4(F4(F4(F4(F4(F4(F4(F4(F4(F4(F4(F4(F4(F4(F4(F4(F4(F4(F4(F4(F4(F4(F4(F4(F4(F4(F4(F4(F4(F4(F4(F4(F4(F4(F4(F4(F4(F4(F4(F4(F4(F4(F4(F4(F4(F4(F4(F4(F4(F4(F4(F4(F4(F4(F4(F4(F4(F4(F4(F4(F4(F4(F4(F4(F4(F4(F4(F4(F4(F4(F4(F4(F4(F4(F4(F4(F4(F4(F4(F4(F4(F4(F4(F4(F4(F4(F4(F4(F4(F4(F4(F4(F4(F4(F4(F4(F4(F4(F4(F4(F4(F4(F4(F4(F4(F4(F4(F4(F4(F4(F4(F4(F4(F4(F4(F4(F4(F4(F4(F4(F4(F4(F4(F4(F4(F4(F4(F4(F4(F4(F4(F4(F4(F4(F4(F4(F4(F4(F4(F4(F4(F4(F4(F4(F4(F4(F4(F4(F4(F4(F4(F4(F4(F4(F4(F4(F4(F4(F4(F4(F4(F4(F4(F4(F4(F4(F4(F4(F4(F4(F4(F4(F4(F4(F4(F4(F4(F4(F4(F4(F4(F4(F4(F4(F4(F4(F4(F4(F4(F4(F4(F4(F4(F4(F4(F4(F4(F4(F4(F4(F4(F4(F4(F4(F4(F4(F4(F4(F4(F4(F4(F4(F4(F4(F4(F4(F4(F4(F4(F4(F4(F4(F4(F4(F4(F4(F4(F4(F4(F4(F4(F4(F4(F4(F4(F4(F4(F4(F4(F4(F4(F4(F4(F4(F4(F4(F4(F4(F4(F4(F4(F4(F4(F4(F4(F4(F4(F4(F4(F4(F4(F4(F4(F4(F4(F4(F4(F4(F4(F4(F4(F4(F4(F4(F4(F4(F4(F4(F4(F4(F4(F4(F4(F4(F4(F4(F4(F4(F4(F4(F4(F4(F4(F4(F4(F4(F4(F4(F4(F4(F4(F4(F4(F4(F4(F4(F4(F4(F4(F4(F4(F4(F4(F4(F4(F4(F4(F4(F4(F4(F4(F4(F4(F4(F4(F4(F4(F4(F4(F4(F4(F4(F4(F4(F4(F4(F4(F4(F4(F4(F4(F4(F4(F4(F4(F4(F4(F4(F4(F4(F4(F4(F4(F4(F4(F4(F4(F4(F4(F4(F4(F4(F4(F4(F4(F4(F4(F4(F4(F4(F4(F4(F4(F4(F4(F4(F4(F4(F4(F4(F4(F4(F4(F4(F4(F4(F4(F4(F4(F4(F4(F4(F4(F4(F4(F4(F4(F4(F4(F4(F4(F4(F4(F4(F4(F4(F4(F4(F4(F4(F4(F4(F4(F4(F4(F4(F4(F4(F4(F4(F4(F4(F4(F4(F4(F4(F4(F4(F4(F4(F4(F4(F4(F4(F4(F4(F4(F4(F4(F4(F4(F4(F4(F4(F4(F4(F4(F4(F4(F4(F4(F4(F4(F4(F4(F4(F4(F4(F4(F4(F4(F4(F4(F4(F4(F4(F4(F4(F4(F4(F4(F4(F4(F4(F4(F4(F4(F4(F4(F4(F4(F4(F4(F4(F4(F4(F4(F4(F4(F4(F4(F4(F4(F4(F4(F4(F4(F4(F4(F4(F4(F4(F4(F4(F4(F4(F4(F4(F4(F4(F4(F4(F4(F4(F4(F4(F4(F4(F4(F4(F4(F4(F4(F4(F4(F4(F4(F4(F4(F4(F4(F4(F4(F4(F4(F4(F4(F4(F4(F4(F4(F4(F4(F4(F4(F4(F4(F4(F4(F4(F4(F4(F4(F4(F4(F4(F4(F4(F4(F4(F4(F4(F4(F4(F4(F4(F4(F4(F4(F4(F4(F4(F4(F4(F4(F4(F4(F4(F4(F4(F4(F4(F4(F4(F4(F4(F4(F4(F4(F4(F4(F4(F4(F4(F4(F4(F4(F4(F4(F4(F4(F4(F4(F4(F4(F4(F4(F4(F4(F4(F4(F4(F4(F4(F4(F4(F4(F4(F4(F4(F4(F4(F4(F4(F4(F4(F4(F4(F4(F4(F4(F4(F4(F4(F4(F4(F4(F4(F4(F4(F4(F4(F4(F4(F4(F4(F4(F4(F4(F4(F4(F4(F4(F4(F4(F4(F4(F4(F4(F4(F4(F4(F4(F4(F4(F4(F4(F4(F4(F4(F4(F4(F4(F4(F4(F4(F4(F4(F4(F4(F4(F4(F4(F4(F4(F4(F4(F4(F4(F4(F4(F4(F4(F4(F4(F4(F4(F4(F4(F4(F4(F4(F4(F4(F4(F4(F4(F4(F4(F4(F4(F4(F4(F4(F4(F4(F4(F4(F4(F4(F4(F4(F4(F4(F4(F4(F4(F4(F4(F4(F4(F4(F4(F4(F4(F4(F4(F4(F4(F4(F4(F4(F4(F4(F4(F4(F4(F4(F4(F4(F4(F4(F4(F4(F4(F4(F4(F4(F4(F4(F4(F4(F4(F4(F4(F4(F4(F4(F4(F4(F4(F4(F4(F4(F4(F4(F4(F4(F4(F4(F4(F4(F4(F4(F4(F4(F4(F4(F4(F4(F4(F4(F4(F4(F4(F4(F4(F4(F4(F4(F4(F4(F4(F4(F4(F4(F4(F4(F4(F4(F4(F4(F4(F4(F4(F4(F4(F4(F4(F4(F4(F4(F4(F4(F4(F4(F4(F4(F4(F4(F4(F4(F4(F4(F4(F4(F4(F4(F4(F4(F4(F4(F4(F4(F4(F4(F4(F4(F4(F4(F4(F4(F4(F4(F4(F4(F4(F4(F4(F4(F4(F4(F4(F4(F4(F4(F4(F4(F4(F4(F4(F4(F4(F4(F4(F4(F4(F4(F4(F4(F4(F4(F4(F4(F4(F4(F4(F4(F4(F4(F4(F4(F4(F4(F4(F4(F4(F4(F4(F4(F4(F4(F4(F4(F4(F4(F4(F4(F4(F4(F4(F4(F4(F4(F4(F4(F4(F4(F4(F4(F4(F4(F4(F4(F4(F4(F4(F4(F4(F4(F4(F4(F4(F4(F4(F4(F4(F4(F4(F4(F4(F4(F4(F4(F4(F4(F4(F4(F4(F4(F4(F4(F4(F4(F4(F4(F4(F4(F4(F4(F4(F4(F4(F4(F4(F4(F4(F4(F4(F4(F4(F4(F4(F4(F4(F4(F4(F4(F4(F4(F4(F4(F4(F4(F4(F4(F4(F4(F4(F4(F4(F4(F4(F4(F4(F4(F4(F4(F4(F4(F4(F4(F4(F4(F4(F4(F4(F4(F4(F4(F4(F4(F4(F4(F4(F4(F4(F4(F4(F4(F4(F4(F4(F4(F4(F4(F4(F4(F4(F4(F4(F4(F4(F4(F4(F4(F4(F4(F4(F4(F4(F4(F4(F4(F4(F4(F4(F4(F4(F4(F4(F4(F4(F4(F4(F4(F4(F4(F4(F4(F4(F4(F4(F4(F4(F4(F4(F4(F4(F4(F4(F4(F4(F4(F4(F4(F4(F4(F4(F4(F4(F4(F4(F4(F4(F4(F4(F4(F4(F4(F4(F4(F4(F4(F4(F4(F4(F4(F4(F4(F4(F4(F4(F4(F4(F4(F4(F4(F4(F4(F4(F4(F4(F4(F4(F4(F4(F4(F4(F4(F4(F4(F4(F4(F4(F4(F4(F4(F4(F4(F4(F4(F4(F4(F4(F4(F4(F4(F4(F4(F4(F4(F4(F4(F4(F4(F4(F4(F4(F4(F4(F4(F4(F4(F4(F4(F4(F4(F4(F4(F4(F4(F4(F4(F4(F4(F4( —‰МГІі«›•Ќ}sgF4(F4(F4(F4(F4(F4(F4(F4(F4(F4(F4(F4(F4(F4(F4(F4(F4(F4(F4(F4(F4(F4(F4(F4(F4(F4(F4(F4(F4(F4(F4(F4(F4(F4(F4(F4(F4(F4(F4(F4(F4(F4(F4(F4(F4(F4(F4(F4(F4(F4(F4(F4(F4(F4(F4(F4(F4(F4(F4(F4(F4(F4(F4(F4(F4(F4(F4(F4(F4(F4(F4(F4(F4(F4(F4(F4(F4(F4(F4(F4(F4(F4(F4(F4(F4(F4(F4(F4(F4(F4(F4(F4(F4(F4(F4(F4(F4(F4(F4(F4(F4(F4(F4(F4(F4(F4(F4(F4(F4(F4(F4(F4(F4(F4(F4(F4(F4(F4(F4(F4(F4(F4(F4(F4(F4(F4(F4(F4(F4(F4(F4(F4(F4(F4(F4(F4(F4(F4(F4(F4(F4(F4(F4(F4(F4(F4(F4(F4(F4(F4(F4(F4(F4(F4(F4(і«›ожТожТожТожТожТбЩЖУЛ№і«›ЄЎ’ЉЃt]PEF4(F4(F4(F4(F4(F4(F4(F4(F4(F4(F4(F4(F4(F4(F4(F4(F4(F4(F4(F4(F4(F4(F4(F4(F4(F4(F4(F4(F4(F4(F4(F4(F4(F4(F4(F4(F4(F4(F4(F4(F4(F4(F4(F4(F4(F4(F4(F4(F4(F4(F4(F4(F4(F4(F4(F4(F4(F4(F4(F4(F4(F4(F4(F4(F4(F4(F4(F4(F4(F4(F4(F4(F4(F4(F4(F4(F4(F4(F4(F4(F4(F4(F4(F4(F4(F4(F4(F4(F4(F4(F4(F4(F4(F4(F4(F4(F4(F4(F4(F4(F4(F4(F4(F4(F4(F4(F4(F4(F4(F4(F4(F4(F4(F4(F4(F4(F4(F4(F4(F4(F4(F4(F4(F4(F4(F4(F4(F4(F4(F4(F4(F4(F4(F4(F4(F4(F4(F4(F4(F4(F4(F4(F4(F4(F4(F4(F4(F4(јіЈожТожТожТожТожТожТожТожТожТожТожТиаМУЛ№Дј«і«›ЉЃtncXF4(F4(F4(F4(F4(F4(F4(F4(F4(F4(F4(F4(F4(F4(F4(F4(F4(F4(F4(F4(F4(F4(F4(F4(F4(F4(F4(F4(F4(F4(F4(F4(F4(F4(F4(F4(F4(F4(F4(F4(F4(F4(F4(F4(F4(F4(F4(F4(F4(F4(F4(F4(F4(F4(F4(F4(F4(F4(F4(F4(F4(F4(F4(F4(F4(F4(F4(F4(F4(F4(F4(F4(F4(F4(F4(F4(F4(F4(F4(F4(F4(F4(F4(F4(F4(F4(F4(F4(F4(F4(F4(F4(F4(F4(F4(F4(F4(F4(F4(F4(F4(F4(F4(F4(F4(F4(F4(F4(F4(F4(F4(F4(F4(F4(F4(F4(F4(F4(F4(F4(F4(F4(F4(F4(F4(F4(F4(F4(F4(F4(F4(F4(F4(F4(F4(F4(F4(F4(F4(F4(F4(F4(УЛ№ожТожТожТожТожТожТожТожТожТожТожТожТожТожТожТожТожТожТЪТАМГІі«› —‰ЉЃtF4(F4(F4(F4(F4(F4(F4(F4(F4(F4(F4(F4(F4(F4(F4(F4(F4(F4(F4(F4(F4(F4(F4(F4(F4(F4(F4(F4(F4(F4(F4(F4(F4(F4(F4(F4(F4(F4(F4(F4(F4(F4(F4(F4(F4(F4(F4(F4(F4(F4(F4(F4(F4(F4(F4(F4(F4(F4(F4(F4(F4(F4(F4(F4(F4(F4(F4(F4(F4(F4(F4(F4(F4(F4(F4(F4(F4(F4(F4(F4(F4(F4(F4(F4(F4(F4(F4(F4(F4(F4(F4(F4(F4(F4(F4(F4(F4(F4(F4(F4(F4(F4(F4(F4(F4(F4(F4(F4(F4(F4(F4(F4(F4(F4(F4(F4(F4(F4(F4(F4(F4(F4(F4(F4(F4(F4(F4(F4(F4(F4(F4(F4(F4(F4(F4(F4(УЛ№ожТожТожТожТожТожТожТожТожТожТожТожТожТожТожТожТожТожТожТожТожТожТожТожТбЩЖУЛ№јіЈЄЎ’ЉЃt]PEF4(F4(F4(F4(F4(F4(F4(F4(F4(F4(F4(F4(F4(F4(F4(F4(F4(F4(F4(F4(F4(F4(F4(F4(F4(F4(F4(F4(F4(F4(F4(F4(F4(F4(F4(F4(F4(F4(F4(F4(F4(F4(F4(F4(F4(F4(F4(F4(F4(F4(F4(F4(F4(F4(F4(F4(F4(F4(F4(F4(F4(F4(F4(F4(F4(F4(F4(F4(F4(F4(F4(F4(F4(F4(F4(F4(F4(F4(F4(F4(F4(F4(F4(F4(F4(F4(F4(F4(F4(F4(F4(F4(F4(F4(F4(F4(F4(F4(F4(F4(F4(F4(F4(F4(F4(F4(F4(F4(F4(F4(F4(F4(F4(F4(F4(F4(F4(F4(F4(F4(F4(F4(F4(F4(F4(F4(F4(F4(F4(ожТожТожТожТожТожТожТожТожТожТожТожТожТожТожТожТожТожТожТожТожТожТожТожТожТожТожТожТожТожТожТожТУЛ№Дј«і«›•Ќ}sgF4(F4(F4(F4(F4(F4(F4(F4(F4(F4(F4(F4(F4(F4(F4(F4(F4(F4(F4(F4(F4(F4(F4(F4(F4(F4(F4(F4(F4(F4(F4(F4(F4(F4(F4(F4(F4(F4(F4(F4(F4(F4(F4(F4(F4(F4(F4(F4(F4(F4(F4(F4(F4(F4(F4(F4(F4(F4(F4(F4(F4(F4(F4(F4(F4(F4(F4(F4(F4(F4(F4(F4(F4(F4(F4(F4(F4(F4(F4(F4(F4(F4(F4(F4(F4(F4(F4(F4(F4(F4(F4(F4(F4(F4(F4(F4(F4(F4(F4(F4(F4(F4(F4(F4(F4(F4(F4(F4(F4(F4(F4(F4(F4(F4(F4(F4(F4(F4(F4(F4(F4(F4(F4(ожТожТожТожТожТожТожТожТожТожТожТожТожТожТожТожТожТожТожТожТожТожТожТожТожТожТожТожТожТожТожТожТожТожТожТожТожТожТЪТАУЛ№і«› —‰ЉЃtF4(F4(F4(F4(F4(F4(F4(F4(F4(F4(F4(F4(F4(F4(F4(F4(F4(F4(F4(F4(F4(F4(F4(F4(F4(F4(F4(F4(F4(F4(F4(F4(F4(F4(F4(F4(F4(F4(F4(F4(F4(F4(F4(F4(F4(F4(F4(F4(F4(F4(F4(F4(F4(F4(F4(F4(F4(F4(F4(F4(F4(F4(F4(F4(F4(F4(F4(F4(F4(F4(F4(F4(F4(F4(F4(F4(F4(F4(F4(F4(F4(F4(F4(F4(F4(F4(F4(F4(F4(F4(F4(F4(F4(F4(F4(F4(F4(F4(F4(F4(F4(F4(F4(F4(F4(F4(F4(F4(F4(F4(F4(F4(F4(F4(F4(F4(ncXожТожТожТожТожТожТожТожТожТожТожТожТожТожТожТожТожТожТожТожТожТожТожТожТожТожТожТожТожТожТожТожТожТожТожТожТожТожТожТожТожТожТожТожТиаМУЛ№јіЈі«›ЉЃtncXF4(F4(F4(F4(F4(F4(F4(F4(F4(F4(F4(F4(F4(F4(F4(F4(F4(F4(F4(F4(F4(F4(F4(F4(F4(F4(F4(F4(F4(F4(F4(F4(F4(F4(F4(F4(F4(F4(F4(F4(F4(F4(F4(F4(F4(F4(F4(F4(F4(F4(F4(F4(F4(F4(F4(F4(F4(F4(F4(F4(F4(F4(F4(F4(F4(F4(F4(F4(F4(F4(F4(F4(F4(F4(F4(F4(F4(F4(F4(F4(F4(F4(F4(F4(F4(F4(F4(F4(F4(F4(F4(F4(F4(F4(F4(F4(F4(F4(F4(F4(F4(F4(F4(F4(F4(F4(F4(F4(F4(ЉЃtожТожТожТожТожТожТожТожТаЩЖ™”€_\UGEAЂ|rБєЄожТожТожТожТожТожТожТожТожТожТожТожТожТожТожТожТожТожТожТожТожТожТожТожТожТожТожТожТожТожТожТожТожТожТожТожТожТУЛ№МГІі«›•Ќ}sgF4(F4(F4(F4(F4(F4(F4(F4(F4(F4(F4(F4(F4(F4(F4(F4(F4(F4(F4(F4(F4(F4(F4(F4(F4(F4(F4(F4(F4(F4(F4(F4(F4(F4(F4(F4(F4(F4(F4(F4(F4(F4(F4(F4(F4(F4(F4(F4(F4(F4(F4(F4(F4(F4(F4(F4(F4(F4(F4(F4(F4(F4(F4(F4(F4(F4(F4(F4(F4(F4(F4(F4(F4(F4(F4(F4(F4(F4(F4(F4(F4(F4(F4(F4(F4(F4(F4(F4(F4(F4(F4(F4(F4(F4(F4(F4(F4(F4(F4(F4(F4(F4(F4(ЉЃtожТожТожТожТожТожТожТСК№GEAqmeзЯМожТожТожТожТожТожТожТожТожТожТожТожТожТожТожТожТожТожТожТожТожТожТожТожТожТожТожТожТожТожТожТожТожТожТожТожТожТожТожТожТожТбЩЖУЛ№і«›ЄЎ’ЉЃt]PEF4(F4(F4(F4(F4(F4(F4(F4(F4(F4(F4(F4(F4(F4(F4(F4(F4(F4(F4(F4(F4(F4(F4(F4(F4(F4(F4(F4(F4(F4(F4(F4(F4(F4(F4(F4(F4(F4(F4(F4(F4(F4(F4(F4(F4(F4(F4(F4(F4(F4(F4(F4(F4(F4(F4(F4(F4(F4(F4(F4(F4(F4(F4(F4(F4(F4(F4(F4(F4(F4(F4(F4(F4(F4(F4(F4(F4(F4(F4(F4(F4(F4(F4(F4(F4(F4(F4(F4(F4(F4(F4(F4(F4(F4(F4(F4(і«›ожТожТожТожТожТожТожТ_\UЂ|rожТожТожТожТожТожТожТожТожТожТожТожТожТожТожТожТожТожТожТожТожТожТожТожТожТожТожТожТожТожТожТожТожТожТожТожТожТожТожТожТожТожТожТожТожТожТожТиаМУЛ№Дј«і«›ЉЃtncXF4(F4(F4(F4(F4(F4(F4(F4(F4(F4(F4(F4(F4(F4(F4(F4(F4(F4(F4(F4(F4(F4(F4(F4(F4(F4(F4(F4(F4(F4(F4(F4(F4(F4(F4(F4(F4(F4(F4(F4(F4(F4(F4(F4(F4(F4(F4(F4(F4(F4(F4(F4(F4(F4(F4(F4(F4(F4(F4(F4(F4(F4(F4(F4(F4(F4(F4(F4(F4(F4(F4(F4(F4(F4(F4(F4(F4(F4(F4(F4(F4(F4(F4(F4(F4(F4(F4(F4(F4(F4(і«›ожТожТожТожТожТожТЩСїЩСїожТожТожТожТожТожТожТожТожТожТожТожТожТожТожТожТожТожТожТожТожТожТожТожТожТожТожТожТожТожТожТожТожТожТожТожТожТожТожТожТожТожТожТожТожТожТожТожТожТожТожТожТожТЪТАМГІі«› —‰ЉЃtF4(F4(F4(F4(F4(F4(F4(F4(F4(F4(F4(F4(F4(F4(F4(F4(F4(F4(F4(F4(F4(F4(F4(F4(F4(F4(F4(F4(F4(F4(F4(F4(F4(F4(F4(F4(F4(F4(F4(F4(F4(F4(F4(F4(F4(F4(F4(F4(F4(F4(F4(F4(F4(F4(F4(F4(F4(F4(F4(F4(F4(F4(F4(F4(F4(F4(F4(F4(F4(F4(F4(F4(F4(F4(F4(F4(F4(F4(F4(F4(F4(F4(F4(F4(Дј«ожТожТожТожТожТожТаЩЖ®ЁљожТожТожТожТожТожТожТожТожТожТожТожТожТожТожТожТожТожТожТожТожТожТожТожТожТожТожТожТожТожТожТожТожТожТожТожТожТожТожТожТожТожТожТожТожТожТожТожТожТожТожТожТожТожТожТожТожТожТожТбЩЖУЛ№јіЈЄЎ’ЉЃt]PEF4(F4(F4(F4(F4(F4(F4(F4(F4(F4(F4(F4(F4(F4(F4(F4(F4(F4(F4(F4(F4(F4(F4(F4(F4(F4(F4(F4(F4(F4(F4(F4(F4(F4(F4(F4(F4(F4(F4(F4(F4(F4(F4(F4(F4(F4(F4(F4(F4(F4(F4(F4(F4(F4(F4(F4(F4(F4(F4(F4(F4(F4(F4(F4(F4(F4(F4(F4(F4(F4(F4(F4(F4(F4(F4(F4(F4(УЛ№ожТожТожТожТожТожТожТЂ|rЙВІожТожТожТожТожТожТожТожТожТожТожТожТожТожТожТожТожТожТожТожТожТожТожТожТожТожТожТожТожТожТожТожТожТожТожТожТожТожТожТожТожТожТожТожТожТожТожТожТожТожТожТожТожТожТожТожТожТожТожТожТожТожТожТожТожТожТУЛ№Дј«і«›•Ќ}sgF4(F4(F4(F4(F4(F4(F4(F4(F4(F4(F4(F4(F4(F4(F4(F4(F4(F4(F4(F4(F4(F4(F4(F4(F4(F4(F4(F4(F4(F4(F4(F4(F4(F4(F4(F4(F4(F4(F4(F4(F4(F4(F4(F4(F4(F4(F4(F4(F4(F4(F4(F4(F4(F4(F4(F4(F4(F4(F4(F4(F4(F4(F4(F4(F4(F4(F4(F4(F4(F4(F4(УЛ№ожТожТожТожТожТожТожТЩСїGEA_\UожТожТожТожТожТожТожТожТожТожТожТожТожТожТожТожТожТожТожТожТожТожТожТожТожТожТожТожТожТожТожТожТожТожТожТожТожТожТожТожТожТожТожТожТожТожТожТожТожТожТожТожТожТожТожТожТожТожТожТожТожТожТожТожТожТожТожТожТожТожТожТожТожТЪТАУЛ№і«› —‰ЉЃtF4(F4(F4(F4(F4(F4(F4(F4(F4(F4(F4(F4(F4(F4(F4(F4(F4(F4(F4(F4(F4(F4(F4(F4(F4(F4(F4(F4(F4(F4(F4(F4(F4(F4(F4(F4(F4(F4(F4(F4(F4(F4(F4(F4(F4(F4(F4(F4(F4(F4(F4(F4(F4(F4(F4(F4(F4(F4(F4(F4(F4(F4(F4(F4(F4(ожТожТожТожТожТожТожТожТожТЩСї_\UqmeЩСїожТожТожТожТожТожТожТожТожТожТожТожТожТожТожТожТожТожТожТожТожТожТожТожТожТожТожТожТожТожТожТожТожТожТожТожТожТожТожТожТожТожТожТожТожТожТожТожТожТожТожТожТожТожТожТожТожТожТожТожТожТожТожТожТожТожТожТожТожТожТожТожТожТожТожТожТожТожТожТиаМУЛ№јіЈі«›ЉЃtncXF4(F4(F4(F4(F4(F4(F4(F4(F4(F4(F4(F4(F4(F4(F4(F4(F4(F4(F4(F4(F4(F4(F4(F4(F4(F4(F4(F4(F4(F4(F4(F4(F4(F4(F4(F4(F4(F4(F4(F4(F4(F4(F4(F4(F4(F4(F4(F4(F4(F4(F4(F4(F4(F4(F4(F4(F4(F4(ожТожТожТожТожТожТожТожТожТожТожТЩСї®Ёљ®ЁљСК№ожТожТожТожТожТожТожТожТожТожТожТожТожТожТожТожТожТожТожТожТожТожТожТожТожТожТожТожТожТожТожТожТожТожТожТожТожТожТожТожТожТожТожТожТожТожТожТожТожТожТожТожТожТожТожТожТожТожТожТожТожТожТожТожТожТожТожТожТожТожТожТожТожТожТожТожТожТожТожТожТожТожТожТожТожТожТожТожТУЛ№МГІі«›•Ќ}sgF4(F4(F4(F4(F4(F4(F4(F4(F4(F4(F4(F4(F4(F4(F4(F4(F4(F4(F4(F4(F4(F4(F4(F4(F4(F4(F4(F4(F4(F4(F4(F4(F4(F4(F4(F4(F4(F4(F4(F4(F4(F4(F4(F4(F4(F4(F4(F4(F4(F4(F4(}sgожТожТожТожТожТожТожТожТожТожТожТожТожТожТожТожТожТожТожТожТожТожТожТожТожТожТожТожТожТожТожТожТожТожТожТожТожТожТожТожТожТожТожТожТожТожТожТожТожТожТожТожТожТожТожТожТожТожТожТожТожТожТожТожТожТожТожТожТожТожТожТожТожТожТожТожТожТожТожТожТожТожТожТожТожТожТожТожТожТожТожТожТожТожТожТожТожТожТожТожТожТожТожТожТожТожТожТожТожТбЩЖУЛ№і«› —‰F4(F4(F4(F4(F4(F4(F4(F4(F4(F4(F4(F4(F4(F4(F4(F4(F4(F4(F4(F4(F4(F4(F4(F4(F4(F4(F4(F4(F4(F4(F4(F4(F4(F4(F4(F4(F4(F4(F4(F4(F4(F4(F4(F4(F4(F4(ЉЃtожТожТожТожТожТожТожТожТожТожТожТожТожТожТожТожТожТожТожТожТожТожТожТожТожТожТожТожТожТожТожТожТожТожТожТожТожТожТожТожТожТожТожТожТожТожТожТожТожТожТожТожТожТожТожТожТожТожТожТожТожТожТожТожТожТожТожТожТожТожТожТожТожТожТожТожТожТожТожТожТожТожТожТожТожТожТожТожТожТожТожТожТожТожТожТожТожТожТожТожТожТожТожТожТожТожТожТожТожТожТожТожТУЛ№F4(F4(F4(F4(F4(F4(F4(F4(F4(F4(F4(F4(F4(F4(F4(F4(F4(F4(F4(F4(F4(F4(F4(F4(F4(F4(F4(F4(F4(F4(F4(F4(F4(F4(F4(F4(F4(F4(F4(F4(F4(F4(F4(F4(F4(F4(•ЌожТожТожТожТожТожТожТожТожТожТожТожТожТожТожТожТожТожТожТожТожТожТожТожТожТожТожТожТожТожТожТожТожТожТожТожТожТожТожТожТожТожТожТожТожТожТожТожТожТожТожТожТожТожТожТожТожТожТожТожТожТожТожТожТожТожТожТожТожТожТожТожТожТожТожТожТожТожТожТожТожТожТожТожТожТожТожТожТожТожТожТожТожТожТожТожТожТожТожТожТожТожТожТожТожТожТожТожТожТожТожТожТЪТАF4(F4(F4(F4(F4(F4(F4(F4(F4(F4(F4(F4(F4(F4(F4(F4(F4(F4(F4(F4(F4(F4(F4(F4(F4(F4(F4(F4(F4(F4(F4(F4(F4(F4(F4(F4(F4(F4(F4(F4(F4(F4(F4(F4(F4(F4(і«›ожТожТожТожТожТожТожТожТожТожТожТожТожТожТожТожТожТожТожТожТожТожТожТожТожТожТожТожТожТожТожТожТожТожТожТожТожТожТожТожТожТожТожТожТожТожТожТожТожТожТожТожТожТожТожТожТожТожТожТожТожТожТожТожТожТожТожТожТожТожТожТожТожТожТожТожТожТожТожТожТожТожТожТожТожТожТожТожТожТожТожТожТожТожТожТожТожТожТожТожТожТожТожТожТожТожТожТожТожТожТожТожТожТF4(F4(F4(F4(F4(F4(F4(F4(F4(F4(F4(F4(F4(F4(F4(F4(F4(F4(F4(F4(F4(F4(F4(F4(F4(F4(F4(F4(F4(F4(F4(F4(F4(F4(F4(F4(F4(F4(F4(F4(F4(F4(F4(F4(F4(F4(і«›ожТожТожТожТожТожТожТожТожТожТожТожТожТожТожТожТожТожТожТожТожТожТожТожТожТожТожТожТожТожТожТожТожТожТожТожТожТожТожТожТожТожТожТожТожТожТожТожТожТожТожТожТожТожТожТожТожТожТожТожТожТожТожТожТожТожТожТожТожТожТожТожТожТожТожТожТожТожТожТожТожТожТожТожТожТожТожТожТожТожТожТожТожТожТожТожТожТожТожТожТожТСК№ЩСїожТожТожТожТожТожТожТожТожТожТF4(F4(F4(F4(F4(F4(F4(F4(F4(F4(F4(F4(F4(F4(F4(F4(F4(F4(F4(F4(F4(F4(F4(F4(F4(F4(F4(F4(F4(F4(F4(F4(F4(F4(F4(F4(F4(F4(F4(F4(F4(F4(F4(F4(F4(F4(МГІожТожТожТожТожТожТожТожТожТожТожТожТожТожТожТожТожТожТожТожТожТожТожТожТожТожТожТожТожТожТожТожТожТожТожТожТожТожТожТожТожТожТожТожТожТожТожТожТожТожТожТожТожТожТожТожТожТожТожТожТожТожТожТожТожТожТожТожТожТожТожТожТожТожТожТожТожТожТожТожТожТожТожТожТожТожТожТожТожТожТожТожТожТожТожТожТожТожТожТБєЄGEA_\UёІўожТожТожТожТожТожТожТожТF4(F4(F4(F4(F4(F4(F4(F4(F4(F4(F4(F4(F4(F4(F4(F4(F4(F4(F4(F4(F4(F4(F4(F4(F4(F4(F4(F4(F4(F4(F4(F4(F4(F4(F4(F4(F4(F4(F4(F4(F4(F4(F4(F4(F4(F4(УЛ№ожТожТожТожТожТожТожТожТожТожТожТожТожТожТожТожТожТожТожТожТожТожТожТожТожТожТожТожТожТожТожТожТожТожТожТожТожТожТожТожТожТожТожТожТожТожТожТожТожТожТожТожТожТожТожТожТожТожТожТожТожТожТожТожТожТожТожТожТожТожТожТожТожТожТожТожТожТожТожТожТожТожТожТожТожТожТожТожТожТожТожТожТожТожТожТожТожТожТЩСї™”€ожТожТожТожТожТожТожТF4(F4(F4(F4(F4(F4(F4(F4(F4(F4(F4(F4(F4(F4(F4(F4(F4(F4(F4(F4(F4(F4(F4(F4(F4(F4(F4(F4(F4(F4(F4(F4(F4(F4(F4(F4(F4(F4(F4(F4(F4(F4(F4(F4(F4(F4(ЪТАожТожТожТожТожТожТожТожТожТожТожТожТожТожТожТожТожТожТожТожТожТожТожТожТожТожТожТожТожТожТожТожТожТожТожТожТожТожТожТожТожТожТожТожТожТожТожТожТожТожТожТожТожТожТожТожТожТожТожТожТожТожТожТожТожТожТожТожТожТожТожТожТожТожТожТожТожТожТожТожТожТожТожТожТожТожТожТожТожТожТожТожТожТожТожТожТожТожТ®ЁљЙВІожТожТожТожТожТожТF4(F4(F4(F4(F4(F4(F4(F4(F4(F4(F4(F4(F4(F4(F4(F4(F4(F4(F4(F4(F4(F4(F4(F4(F4(F4(F4(F4(F4(F4(F4(F4(F4(F4(F4(F4(F4(F4(F4(F4(F4(F4(F4(F4(F4(F4(ожТожТожТожТожТожТожТожТожТожТожТожТожТожТожТожТожТожТожТожТожТожТожТожТожТожТожТожТожТожТожТожТожТожТожТожТожТожТожТожТожТожТожТожТожТожТожТожТожТожТожТожТожТожТожТожТожТожТожТожТожТожТожТожТожТожТожТожТожТожТожТожТожТожТожТожТожТожТожТожТожТожТожТожТожТожТожТожТожТожТожТожТожТожТожТожТожТожТожТ®ЁљЋ‰}ожТожТожТожТожТожТF4(F4(F4(F4(F4(F4(F4(F4(F4(F4(F4(F4(F4(F4(F4(F4(F4(F4(F4(F4(F4(F4(F4(F4(F4(F4(F4(F4(F4(F4(F4(F4(F4(F4(F4(F4(F4(F4(F4(F4(F4(F4(F4(F4(F4(F4(ожТожТожТожТожТожТожТожТожТожТожТожТожТожТожТожТожТожТожТожТожТожТожТожТожТожТожТожТожТожТЫФАЅ№¤ЕА«ФО№ожТожТожТожТожТожТожТожТожТожТожТожТожТожТожТожТожТожТожТожТожТожТожТожТожТожТожТожТожТожТожТожТожТожТожТожТожТожТожТожТожТожТожТожТожТожТожТожТожТожТожТожТожТожТожТожТожТожТожТожТожТожТожТожТожТЙВІЂ|rожТожТожТожТожТожТncXF4(F4(F4(F4(F4(F4(F4(F4(F4(F4(F4(F4(F4(F4(F4(F4(F4(F4(F4(F4(F4(F4(F4(F4(F4(F4(F4(F4(F4(F4(F4(F4(F4(F4(F4(F4(F4(F4(F4(F4(F4(F4(F4(F4(}sgожТожТожТожТожТожТожТожТожТожТожТожТожТожТожТожТожТожТожТожТожТожТожТожТожТожТожТожТожТМЗіN\0N\0N\0N\0N\0ЂЕА«иаМожТожТожТожТожТожТожТожТожТожТожТожТожТожТожТожТожТожТожТожТожТожТожТожТожТожТожТожТожТожТожТожТожТожТожТожТожТожТожТожТожТожТожТожТожТожТожТожТожТожТожТожТожТожТожТожТожТожТожТожТожТожТЂ|rЋ‰}ожТожТожТожТожТожТЉЃtF4(F4(F4(F4(F4(F4(F4(F4(F4(F4(F4(F4(F4(F4(F4(F4(F4(F4(F4(F4(F4(F4(F4(F4(F4(F4(F4(F4(F4(F4(F4(F4(F4(F4(F4(F4(F4(F4(F4(F4(F4(F4(F4(F4(ЉЃtожТожТожТожТожТожТожТожТожТожТожТожТожТожТожТожТожТожТожТожТожТожТожТожТожТожТожТожТожТЌЏvN\0N\0N\0N\0N\0N\0N\0bkI«Є“бЪЖожТожТожТожТожТожТожТожТожТожТожТожТожТожТожТожТожТожТожТожТожТожТожТожТожТожТожТожТожТожТожТожТожТожТожТожТожТожТожТожТожТожТожТожТожТожТожТожТожТожТожТожТожТожТожТожТожТожТожТожТзЯМqmeGEAЩСїожТожТожТожТожТожТЉЃtF4(F4(F4(F4(F4(F4(F4(F4(F4(F4(F4(F4(F4(F4(F4(F4(F4(F4(F4(F4(F4(F4(F4(F4(F4(F4(F4(F4(F4(F4(F4(F4(F4(F4(F4(F4(F4(F4(F4(F4(F4(F4(F4(F4( —‰ожТожТожТожТожТожТожТожТожТожТожТожТожТожТожТожТожТожТожТожТожТожТожТожТожТожТожТожТожТґІњN\0N\0N\0N\0N\0N\0N\0N\0N\0N\0ўЎЉбЪЖожТожТожТожТожТожТожТожТожТожТожТожТожТожТожТожТожТожТожТожТожТожТожТожТожТожТожТожТожТожТожТожТожТожТожТожТожТожТожТожТожТожТожТожТожТожТожТожТожТожТожТожТожТожТожТожТожТожТожТожТБєЄЋ‰}Ђ|r™”€ЩСїожТожТожТожТожТожТожТЉЃtF4(F4(F4(F4(F4(F4(F4(F4(F4(F4(F4(F4(F4(F4(F4(F4(F4(F4(F4(F4(F4(F4(F4(F4(F4(F4(F4(F4(F4(F4(F4(F4(F4(F4(F4(F4(F4(F4(F4(F4(F4(F4(F4(F4(і«›ожТожТожТожТожТожТожТожТожТожТожТожТожТожТожТожТожТожТожТожТожТожТожТожТожТожТожТожТожТбЪЖN\0N\0N\0N\0N\0N\0N\0N\0N\0N\0N\0bkIґІњиаМожТожТожТожТожТожТожТожТожТожТожТожТожТожТожТожТожТожТожТожТожТожТожТожТожТожТожТожТожТожТожТожТожТожТожТожТожТожТожТожТожТожТожТожТожТожТожТожТожТожТожТожТожТожТожТожТожТожТожТожТожТожТожТожТожТожТожТожТожТожТЉЃtF4(F4(F4(F4(F4(F4(F4(F4(F4(F4(F4(F4(F4(F4(F4(F4(F4(F4(F4(F4(F4(F4(F4(F4(F4(F4(F4(F4(F4(F4(F4(F4(F4(F4(F4(F4(F4(F4(F4(F4(F4(F4(F4(F4(і«›ожТожТожТожТожТожТожТожТожТожТожТожТожТожТожТожТожТожТожТожТожТожТожТожТожТожТожТожТожТожТўЎЉN\0N\0N\0N\0N\0N\0N\0N\0N\0N\0N\0N\0sy[МЗіожТожТожТожТожТожТожТожТожТожТожТожТожТожТожТожТожТожТожТожТожТожТожТожТожТожТожТожТожТожТожТожТожТожТожТожТожТожТожТожТожТожТожТожТожТожТожТожТожТожТожТожТожТожТожТожТожТожТожТожТожТожТожТожТожТожТожТожТожТЉЃtF4(F4(F4(F4(F4(F4(F4(F4(F4(F4(F4(F4(F4(F4(F4(F4(F4(F4(F4(F4(F4(F4(F4(F4(F4(F4(F4(F4(F4(F4(F4(F4(F4(F4(F4(F4(F4(F4(F4(F4(F4(F4(F4(F4(УЛ№ожТожТожТожТожТожТожТожТожТожТожТожТожТожТожТожТожТожТожТожТожТожТожТожТожТожТожТожТожТожТиаМbkIN\0N\0N\0N\0N\0N\0N\0N\0N\0N\0N\0N\0N\0ЂиаМожТожТожТожТожТожТожТожТожТожТожТожТожТожТожТожТожТожТожТожТожТожТожТожТожТожТожТожТожТожТожТожТожТожТожТожТожТожТожТожТожТожТожТожТожТожТожТожТожТожТожТожТожТожТожТожТожТожТожТожТожТожТожТожТожТожТожТЉЃtF4(F4(F4(F4(F4(F4(F4(F4(F4(F4(F4(F4(F4(F4(F4(F4(F4(F4(F4(F4(F4(F4(F4(F4(F4(F4(F4(F4(F4(F4(F4(F4(F4(F4(F4(F4(F4(F4(F4(F4(F4(F4(F4(F4(УЛ№ожТожТожТожТожТожТожТожТожТожТожТожТожТожТожТожТожТожТожТожТожТожТожТожТожТожТожТожТожТожТожТМЗіN\0N\0N\0N\0N\0N\0N\0N\0N\0N\0N\0N\0N\0N\0bkIФО№ожТожТожТожТожТожТожТожТожТожТожТожТожТожТожТожТожТожТожТожТожТожТожТожТожТожТожТожТожТожТожТожТожТожТожТожТожТожТожТожТожТожТожТожТожТожТожТожТожТожТожТожТожТожТожТожТожТожТожТожТожТожТожТожТожТожТЄЎ’F4(F4(F4(F4(F4(F4(F4(F4(F4(F4(F4(F4(F4(F4(F4(F4(F4(F4(F4(F4(F4(F4(F4(F4(F4(F4(F4(F4(F4(F4(F4(F4(F4(F4(F4(F4(F4(F4(F4(F4(F4(F4(F4(F4(бЩЖожТожТожТожТожТожТожТожТожТожТожТожТожТожТожТожТожТожТожТожТожТожТожТожТожТожТожТожТожТожТожТожТЅ№¤N\0N\0N\0N\0N\0N\0N\0N\0N\0N\0N\0N\0N\0N\0N\0«Є“ожТожТожТожТожТожТожТожТожТФО№ЕА«ЫФАожТожТожТожТожТожТожТожТожТожТожТожТожТожТожТожТожТожТожТожТожТожТожТожТожТожТожТожТожТожТожТожТожТожТожТожТожТожТожТожТожТожТожТожТожТожТожТожТожТожТожТожТожТі«›F4(F4(F4(F4(F4(F4(F4(F4(F4(F4(F4(F4(F4(F4(F4(F4(F4(F4(F4(F4(F4(F4(F4(F4(F4(F4(F4(F4(F4(F4(F4(F4(F4(F4(F4(F4(F4(F4(F4(F4(F4(F4(F4(F4(ожТожТожТожТожТожТожТожТожТожТожТожТожТожТожТожТожТожТожТожТожТожТожТожТожТожТожТожТожТожТожТожТожТожТўЎЉN\0N\0N\0N\0N\0N\0N\0N\0N\0N\0N\0N\0N\0N\0N\0ЌЏvиаМожТожТожТожТожТожТожТґІњN\0ЌЏvожТожТожТожТожТожТожТожТожТожТожТожТожТожТожТожТожТожТожТожТожТожТожТожТожТожТожТожТожТожТожТожТожТожТожТожТожТожТожТожТожТожТожТожТожТожТожТожТожТожТожТожТожТі«›F4(F4(F4(F4(F4(F4(F4(F4(F4(F4(F4(F4(F4(F4(F4(F4(F4(F4(F4(F4(F4(F4(F4(F4(F4(F4(F4(F4(F4(F4(F4(F4(F4(F4(F4(F4(F4(F4(F4(F4(F4(F4(F4(F4(ожТожТожТожТожТожТожТожТожТожТожТожТожТожТожТожТожТожТожТожТожТожТожТожТожТожТожТожТожТожТожТожТожТожТожТўЎЉN\0N\0N\0N\0N\0N\0N\0N\0N\0N\0N\0N\0N\0N\0N\0sy[ЫФАожТожТожТожТожТожТўЎЉN\0ЌЏvожТожТожТожТожТожТожТожТожТожТожТожТожТожТожТожТожТожТожТожТожТожТожТожТожТожТожТожТожТожТожТожТожТожТожТожТожТожТожТожТожТожТожТожТожТожТожТожТожТожТожТожТожТі«›F4(F4(F4(F4(F4(F4(F4(F4(F4(F4(F4(F4(F4(F4(F4(F4(F4(F4(F4(F4(F4(F4(F4(F4(F4(F4(F4(F4(F4(F4(F4(F4(F4(F4(F4(F4(F4(F4(F4(F4(F4(F4(F4(ЉЃtожТожТожТожТожТожТожТожТожТожТожТожТожТожТожТожТожТожТожТожТожТожТожТожТожТожТожТожТожТожТожТожТожТожТожТожТўЎЉN\0N\0N\0N\0N\0N\0N\0N\0N\0N\0N\0N\0N\0N\0N\0bkIФО№ожТожТожТожТожТЌЏvN\0ЌЏvожТожТожТожТожТожТожТожТожТожТожТожТожТожТожТожТожТожТожТожТожТожТожТожТожТожТожТожТожТожТожТожТожТожТожТожТожТожТожТожТожТожТожТожТожТожТожТожТожТожТожТожТожТі«›F4(F4(F4(F4(F4(F4(F4(F4(F4(F4(F4(F4(F4(F4(F4(F4(F4(F4(F4(F4(F4(F4(F4(F4(F4(F4(F4(F4(F4(F4(F4(F4(F4(F4(F4(F4(F4(F4(F4(F4(F4(F4(F4(ЉЃtожТожТожТожТожТожТожТожТожТожТожТожТожТожТожТожТожТожТожТожТожТожТожТожТожТожТожТожТожТожТожТожТожТожТожТожТожТЅ№¤N\0N\0N\0N\0N\0N\0N\0N\0N\0N\0N\0N\0N\0N\0N\0N\0ЕА«ожТожТожТожТЌЏvN\0ўЎЉожТожТожТожТожТожТожТожТожТожТожТожТожТожТожТожТожТожТожТожТожТожТожТожТожТожТожТожТожТожТожТожТожТожТожТожТожТожТожТожТожТожТожТожТожТожТожТожТожТожТожТожТожТі«›F4(F4(F4(F4(F4(F4(F4(F4(F4(F4(F4(F4(F4(F4(F4(F4(F4(F4(F4(F4(F4(F4(F4(F4(F4(F4(F4(F4(F4(F4(F4(F4(F4(F4(F4(F4(F4(F4(F4(F4(F4(F4(F4( —‰ожТожТожТожТожТожТожТожТожТожТожТожТожТожТожТожТожТожТожТожТожТожТожТожТожТожТожТожТожТожТожТожТожТожТожТожТожТожТЕА«bkIN\0N\0N\0N\0N\0N\0N\0N\0N\0N\0N\0N\0N\0N\0N\0ЕА«ожТожТожТЌЏvN\0ґІњожТожТожТожТожТожТожТожТожТожТожТожТожТожТожТожТожТожТожТожТожТожТожТожТожТожТожТожТожТожТожТожТожТожТожТожТожТожТожТожТожТожТожТожТожТожТожТожТожТожТожТожТожТі«›F4(F4(F4(F4(F4(F4(F4(F4(F4(F4(F4(F4(F4(F4(F4(F4(F4(F4(F4(F4(F4(F4(F4(F4(F4(F4(F4(F4(F4(F4(F4(F4(F4(F4(F4(F4(F4(F4(F4(F4(F4(F4(F4(і«›ожТожТожТожТожТожТожТожТожТожТожТожТожТожТожТожТожТожТожТожТожТожТожТожТожТожТожТожТожТожТожТожТожТожТожТожТожТожТожТЫФАsy[N\0N\0N\0N\0N\0N\0N\0N\0N\0N\0N\0N\0N\0N\0N\0МЗіожТожТЌЏvN\0ґІњожТожТожТожТожТожТожТожТожТожТожТожТожТожТожТожТожТожТожТожТожТожТожТожТожТожТожТожТожТожТожТожТожТожТожТожТожТожТожТожТожТожТожТожТожТожТожТожТожТожТожТожТожТУЛ№F4(F4(F4(F4(F4(F4(F4(F4(F4(F4(F4(F4(F4(F4(F4(F4(F4(F4(F4(F4(F4(F4(F4(F4(F4(F4(F4(F4(F4(F4(F4(F4(F4(F4(F4(F4(F4(F4(F4(F4(F4(F4(F4(јіЈожТожТожТожТожТожТожТожТожТожТожТожТожТожТожТожТожТожТожТожТожТожТожТожТожТожТожТожТожТожТожТожТожТожТожТожТожТожТожТожТиаМЂN\0N\0N\0N\0N\0N\0N\0N\0N\0N\0N\0N\0N\0N\0bkIЫФАожТЌЏvN\0ґІњожТожТожТожТожТожТожТожТожТожТожТожТожТожТожТожТожТожТожТожТожТожТожТожТожТожТожТожТожТожТожТожТожТожТожТожТожТожТожТожТожТожТожТожТожТожТожТожТожТожТожТожТожТУЛ№F4(F4(F4(F4(F4(F4(F4(F4(F4(F4(F4(F4(F4(F4(F4(F4(F4(F4(F4(F4(F4(F4(F4(F4(F4(F4(F4(F4(F4(F4(F4(F4(F4(F4(F4(F4(F4(F4(F4(F4(F4(F4(F4(УЛ№ожТожТожТожТожТожТожТожТожТожТожТожТожТожТожТожТожТожТожТожТожТожТожТожТожТожТожТожТожТожТожТожТожТожТожТожТожТожТожТожТожТожТЅ№¤bkIN\0N\0N\0N\0N\0N\0N\0N\0N\0N\0N\0N\0N\0sy[иаМЌЏvN\0ґІњожТожТожТожТожТожТожТожТожТожТожТожТожТожТожТожТожТожТожТожТожТожТожТожТожТожТожТожТожТожТожТожТожТожТожТожТожТожТожТожТожТожТожТожТожТожТожТожТожТожТожТожТожТУЛ№F4(F4(F4(F4(F4(F4(F4(F4(F4(F4(F4(F4(F4(F4(F4(F4(F4(F4(F4(F4(F4(F4(F4(F4(F4(F4(F4(F4(F4(F4(F4(F4(F4(F4(F4(F4(F4(F4(F4(F4(F4(F4(F4(УЛ№ожТожТожТожТожТожТожТожТожТожТожТожТожТожТожТожТожТожТожТожТожТожТожТожТожТожТожТожТожТожТожТожТожТожТожТожТожТожТожТожТожТожТожТбЪЖЌЏvN\0N\0N\0N\0N\0N\0N\0N\0N\0N\0N\0N\0N\0ЂЌЏvN\0ґІњожТожТожТожТожТожТожТожТожТожТожТожТожТожТожТожТожТожТожТожТожТожТожТожТожТожТожТожТожТожТожТожТожТожТожТожТожТожТожТожТожТожТожТожТожТожТожТожТожТожТожТожТожТУЛ№F4(F4(F4(F4(F4(F4(F4(F4(F4(F4(F4(F4(F4(F4(F4(F4(F4(F4(F4(F4(F4(F4(F4(F4(F4(F4(F4(F4(F4(F4(F4(F4(F4(F4(F4(F4(F4(F4(F4(F4(F4(F4(F4(иаМожТожТожТожТожТожТожТожТожТожТожТожТожТожТожТожТожТожТожТожТожТожТожТожТожТожТожТожТожТожТожТожТожТожТожТожТожТожТожТожТожТожТожТожТожТЕА«bkIN\0N\0N\0N\0N\0N\0N\0N\0N\0N\0N\0N\0bkIN\0ґІњожТожТожТожТожТожТожТожТожТожТожТожТожТожТожТожТожТожТожТожТожТожТожТожТожТожТожТожТожТожТожТожТожТожТожТожТожТожТожТожТожТожТожТожТожТожТожТожТожТожТожТожТожТУЛ№F4(F4(F4(F4(F4(F4(F4(F4(F4(F4(F4(F4(F4(F4(F4(F4(F4(F4(F4(F4(F4(F4(F4(F4(F4(F4(F4(F4(F4(F4(F4(F4(F4(F4(F4(F4(F4(F4(F4(F4(F4(F4(F4(ожТожТожТожТожТожТожТожТожТожТожТожТожТожТожТожТожТожТожТожТожТожТожТожТожТожТожТожТожТожТожТожТожТожТожТожТожТожТожТожТожТожТожТожТожТожТожТиаМ«Є“N\0N\0N\0N\0N\0N\0N\0N\0N\0N\0N\0N\0N\0ґІњожТожТожТожТожТожТожТожТожТожТожТожТожТожТожТожТожТожТожТожТожТожТожТожТожТожТожТожТожТожТожТожТожТожТожТожТожТожТожТожТожТожТожТожТожТожТожТожТожТожТожТожТожТУЛ№F4(F4(F4(F4(F4(F4(F4(F4(F4(F4(F4(F4(F4(F4(F4(F4(F4(F4(F4(F4(F4(F4(F4(F4(F4(F4(F4(F4(F4(F4(F4(F4(F4(F4(F4(F4(F4(F4(F4(F4(F4(F4(]PEожТожТожТожТожТожТожТожТожТожТожТожТожТожТожТожТожТожТожТожТожТожТожТожТожТожТожТожТожТожТожТожТожТожТожТожТожТожТожТожТожТожТожТожТожТожТожТожТожТбЪЖўЎЉN\0N\0N\0N\0N\0N\0N\0N\0N\0N\0N\0ґІњожТожТожТожТожТожТожТожТожТожТожТожТожТожТожТожТожТожТожТожТожТожТожТожТожТожТожТожТожТожТожТожТожТожТожТожТожТожТожТожТожТожТожТожТожТожТожТожТожТожТожТожТожТЪТАF4(F4(F4(F4(F4(F4(F4(F4(F4(F4(F4(F4(F4(F4(F4(F4(F4(F4(F4(F4(F4(F4(F4(F4(F4(F4(F4(F4(F4(F4(F4(F4(F4(F4(F4(F4(F4(F4(F4(F4(F4(F4(ЉЃtожТожТожТожТожТожТожТожТожТожТожТожТожТожТожТожТожТожТожТожТожТожТожТожТожТожТожТожТожТожТожТожТожТожТожТожТожТожТожТожТожТожТожТожТожТожТожТожТожТожТожТбЪЖ«Є“bkIN\0N\0N\0N\0N\0N\0N\0N\0ЕА«ожТожТожТожТожТожТожТожТожТожТожТожТожТожТожТожТожТожТожТожТожТожТожТожТожТожТожТожТожТожТожТожТожТожТожТожТожТожТожТожТожТожТожТожТожТожТожТожТожТожТожТожТожТожТF4(F4(F4(F4(F4(F4(F4(F4(F4(F4(F4(F4(F4(F4(F4(F4(F4(F4(F4(F4(F4(F4(F4(F4(F4(F4(F4(F4(F4(F4(F4(F4(F4(F4(F4(F4(F4(F4(F4(F4(F4(F4(ЉЃtожТожТожТожТожТожТожТожТожТожТожТожТожТожТожТожТожТожТожТожТожТожТожТожТожТожТожТожТожТожТожТожТожТожТожТожТожТожТожТожТожТожТожТожТожТожТожТожТожТожТожТожТожТожТЕА«ЂbkIN\0N\0N\0N\0N\0ФО№ожТожТожТожТожТожТожТожТожТожТожТожТожТожТожТожТожТожТожТожТожТожТожТожТожТожТожТожТожТожТожТожТожТожТожТожТожТожТожТожТожТожТожТожТожТожТожТожТожТожТожТожТожТожТF4(F4(F4(F4(F4(F4(F4(F4(F4(F4(F4(F4(F4(F4(F4(F4(F4(F4(F4(F4(F4(F4(F4(F4(F4(F4(F4(F4(F4(F4(F4(F4(F4(F4(F4(F4(F4(F4(F4(F4(F4(F4(ЄЎ’ожТожТожТожТожТожТожТожТожТожТожТожТожТожТожТожТожТожТожТожТожТожТожТожТожТожТожТожТожТожТожТожТожТожТожТожТожТожТожТожТожТожТожТожТожТожТожТожТожТожТожТожТожТожТожТожТожТбЪЖФО№бЪЖN\0N\0ФО№ожТожТожТожТожТожТожТожТожТожТожТожТожТожТожТожТожТожТожТожТЫФАФО№ФО№ФО№ФО№ожТожТожТожТожТожТожТожТожТожТожТожТожТожТожТожТожТожТожТожТожТожТожТожТожТожТожТожТожТF4(F4(F4(F4(F4(F4(F4(F4(F4(F4(F4(F4(F4(F4(F4(F4(F4(F4(F4(F4(F4(F4(F4(F4(F4(F4(F4(F4(F4(F4(F4(F4(F4(F4(F4(F4(F4(F4(F4(F4(F4(F4(і«›ожТожТожТожТожТожТожТожТожТожТожТожТожТожТожТожТожТожТожТожТожТожТожТожТожТожТожТожТожТожТожТожТожТожТожТожТожТожТожТожТожТожТожТожТожТожТожТожТожТожТожТожТожТожТожТожТожТожТожТожТN\0N\0ФО№ожТожТожТожТожТожТожТожТожТожТожТожТожТожТожТиаММЗі«Є“Ђ„iN\0N\0N\0N\0N\0N\0N\0ўЎЉиаМожТожТожТожТожТожТожТожТожТожТожТожТожТожТожТожТожТожТожТожТожТожТожТожТожТожТF4(F4(F4(F4(F4(F4(F4(F4(F4(F4(F4(F4(F4(F4(F4(F4(F4(F4(F4(F4(F4(F4(F4(F4(F4(F4(F4(F4(F4(F4(F4(F4(F4(F4(F4(F4(F4(F4(F4(F4(F4(F4(јіЈожТожТожТожТожТожТожТожТожТожТожТожТожТожТожТожТожТожТожТожТожТожТожТожТожТожТожТожТожТожТожТожТожТожТожТожТожТожТожТожТожТожТожТожТожТожТожТожТожТожТожТожТожТожТожТожТожТожТожТожТN\0N\0ФО№ожТожТожТожТожТожТожТожТожТожТожТожТиаМЕА«ЂN\0N\0N\0N\0N\0N\0N\0N\0N\0N\0N\0N\0ўЎЉожТожТожТожТожТожТожТожТожТожТожТожТожТожТожТожТожТожТожТожТожТожТожТожТожТожТF4(F4(F4(F4(F4(F4(F4(F4(F4(F4(F4(F4(F4(F4(F4(F4(F4(F4(F4(F4(F4(F4(F4(F4(F4(F4(F4(F4(F4(F4(F4(F4(F4(F4(F4(F4(F4(F4(F4(F4(F4(F4(УЛ№ожТожТожТожТожТожТожТожТожТожТожТожТожТожТожТожТожТожТожТожТожТожТожТожТожТожТожТожТожТожТожТожТожТожТожТожТожТожТожТожТожТожТожТожТожТожТожТожТожТожТожТожТожТожТожТожТожТожТожТожТN\0N\0ФО№ожТожТожТожТожТожТожТожТожТожТбЪЖўЎЉbkIN\0N\0N\0N\0N\0N\0N\0N\0N\0N\0N\0N\0N\0N\0ЌЏvожТожТожТожТожТожТожТожТожТожТожТожТожТожТожТожТожТожТожТожТожТожТожТожТожТожТF4(F4(F4(F4(F4(F4(F4(F4(F4(F4(F4(F4(F4(F4(F4(F4(F4(F4(F4(F4(F4(F4(F4(F4(F4(F4(F4(F4(F4(F4(F4(F4(F4(F4(F4(F4(F4(F4(F4(F4(F4(F4(УЛ№ожТожТожТожТожТожТожТожТожТожТожТожТожТожТожТожТожТожТожТожТожТожТожТожТожТожТожТожТожТожТожТожТожТожТожТожТожТожТожТожТожТожТожТожТожТожТожТожТожТожТожТожТожТожТожТожТожТожТожТФО№N\0N\0ФО№ожТожТожТожТожТожТожТожТФО№ЂN\0N\0N\0N\0N\0N\0N\0N\0N\0N\0N\0N\0N\0N\0N\0N\0N\0ўЎЉожТожТожТожТожТожТожТожТожТожТожТожТожТожТожТожТожТожТожТожТожТожТожТожТожТожТncXF4(F4(F4(F4(F4(F4(F4(F4(F4(F4(F4(F4(F4(F4(F4(F4(F4(F4(F4(F4(F4(F4(F4(F4(F4(F4(F4(F4(F4(F4(F4(F4(F4(F4(F4(F4(F4(F4(F4(F4(F4(ожТожТожТожТожТожТожТожТожТожТожТожТожТожТожТожТожТожТожТожТожТожТожТожТожТожТожТожТожТожТожТожТожТожТожТожТожТожТожТожТожТожТожТожТожТожТожТожТожТожТожТожТожТожТожТожТожТожТожТожТФО№N\0N\0ФО№ожТожТожТожТожТожТбЪЖЂN\0N\0N\0N\0N\0N\0N\0N\0N\0N\0N\0N\0N\0N\0N\0N\0N\0N\0N\0ФО№ожТожТожТожТожТожТожТожТожТожТожТожТожТожТожТожТожТожТожТожТожТожТожТожТожТожТЉЃtF4(F4(F4(F4(F4(F4(F4(F4(F4(F4(F4(F4(F4(F4(F4(F4(F4(F4(F4(F4(F4(F4(F4(F4(F4(F4(F4(F4(F4(F4(F4(F4(F4(F4(F4(F4(F4(F4(F4(F4(F4(ожТожТожТожТожТожТожТожТожТожТожТожТожТожТожТожТожТожТожТожТожТожТожТожТожТожТожТожТожТожТожТожТожТожТожТожТожТожТожТожТожТожТожТожТожТожТожТожТожТожТожТожТожТожТожТожТожТожТожТожТФО№N\0N\0ФО№ожТожТожТожТиаМґІњN\0N\0N\0N\0N\0N\0N\0N\0N\0N\0N\0N\0N\0N\0N\0N\0N\0N\0N\0N\0«Є“ожТожТожТожТожТожТожТожТожТожТожТожТожТожТожТожТожТожТожТожТожТожТожТожТожТожТожТЉЃtF4(F4(F4(F4(F4(F4(F4(F4(F4(F4(F4(F4(F4(F4(F4(F4(F4(F4(F4(F4(F4(F4(F4(F4(F4(F4(F4(F4(F4(F4(F4(F4(F4(F4(F4(F4(F4(F4(F4(F4(ncXожТожТожТожТожТожТожТожТожТожТожТожТожТожТожТожТожТожТожТожТожТожТожТожТожТожТожТожТожТожТожТожТожТожТожТожТожТожТожТожТожТожТожТожТожТожТожТожТожТожТожТожТожТожТожТожТожТожТожТожТФО№N\0N\0бЪЖожТожТожТФО№sy[N\0N\0N\0N\0N\0N\0N\0N\0N\0N\0N\0N\0N\0N\0N\0N\0N\0N\0N\0N\0ўЎЉожТожТожТожТожТожТожТожТожТожТожТожТожТожТожТожТожТожТожТожТожТожТожТожТожТожТожТожТЉЃtF4(F4(F4(F4(F4(F4(F4(F4(F4(F4(F4(F4(F4(F4(F4(F4(F4(F4(F4(F4(F4(F4(F4(F4(F4(F4(F4(F4(F4(F4(F4(F4(F4(F4(F4(F4(F4(F4(F4(F4(ЉЃtожТожТожТожТожТожТожТожТожТожТожТожТожТожТожТожТожТожТожТожТожТожТожТожТожТожТожТожТожТожТожТожТожТожТожТожТожТожТожТожТожТожТожТожТожТожТожТожТожТожТожТожТожТожТожТожТожТожТожТожТФО№N\0N\0ожТожТожТґІњN\0N\0N\0N\0N\0N\0N\0N\0N\0N\0N\0N\0N\0N\0N\0N\0N\0N\0N\0N\0N\0ўЎЉожТожТожТожТожТожТожТожТожТожТожТожТожТожТожТожТожТожТожТожТожТожТожТожТожТожТожТожТожТЉЃtF4(F4(F4(F4(F4(F4(F4(F4(F4(F4(F4(F4(F4(F4(F4(F4(F4(F4(F4(F4(F4(F4(F4(F4(F4(F4(F4(F4(F4(F4(F4(F4(F4(F4(F4(F4(F4(F4(F4(F4(ЉЃtожТожТожТожТожТожТожТожТожТожТожТожТожТожТожТожТожТожТожТожТожТожТожТожТожТожТожТожТожТожТожТожТожТожТожТожТожТожТожТожТожТожТожТожТожТожТожТожТожТожТожТожТожТожТожТожТожТожТожТожТФО№N\0N\0ожТожТўЎЉN\0N\0N\0N\0N\0N\0N\0N\0N\0N\0N\0N\0N\0N\0N\0N\0N\0N\0N\0N\0N\0ґІњожТожТожТожТожТожТожТожТожТожТожТожТожТожТожТожТожТожТожТожТожТожТожТожТожТожТожТожТожТожТЉЃtF4(F4(F4(F4(F4(F4(F4(F4(F4(F4(F4(F4(F4(F4(F4(F4(F4(F4(F4(F4(F4(F4(F4(F4(F4(F4(F4(F4(F4(F4(F4(F4(F4(F4(F4(F4(F4(F4(F4(F4(і«›ожТожТожТожТожТожТожТожТожТожТожТожТожТожТожТожТожТожТожТожТожТожТожТожТожТожТожТожТожТожТожТЕА«ґІњґІњґІњФО№ожТожТожТожТожТожТожТожТожТожТожТожТожТожТожТожТожТожТожТожТожТожТожТожТФО№N\0N\0ожТЌЏvN\0N\0N\0N\0N\0N\0N\0N\0N\0N\0N\0N\0N\0N\0N\0N\0N\0N\0N\0N\0bkIМЗіожТожТожТожТожТожТожТожТожТожТожТожТожТожТожТожТожТожТожТожТожТожТожТожТожТожТожТожТожТожТожТЉЃtF4(F4(F4(F4(F4(F4(F4(F4(F4(F4(F4(F4(F4(F4(F4(F4(F4(F4(F4(F4(F4(F4(F4(F4(F4(F4(F4(F4(F4(F4(F4(F4(F4(F4(F4(F4(F4(F4(F4(F4(і«›ожТожТожТожТожТожТожТожТожТожТожТожТожТожТожТожТожТожТожТожТожТожТожТожТожТожТожТожТожТожТ«Є“N\0N\0N\0N\0N\0bkIўЎЉМЗіожТожТожТожТожТожТожТожТожТожТожТожТожТожТожТожТожТожТожТожТожТФО№N\0N\0ўЎЉN\0N\0N\0N\0N\0N\0N\0N\0N\0N\0N\0N\0N\0N\0N\0N\0N\0N\0N\0N\0ЂиаМожТожТожТожТожТожТожТожТожТожТожТожТожТожТожТожТожТожТожТожТожТожТожТожТожТожТожТожТожТожТожТожТЄЎ’F4(F4(F4(F4(F4(F4(F4(F4(F4(F4(F4(F4(F4(F4(F4(F4(F4(F4(F4(F4(F4(F4(F4(F4(F4(F4(F4(F4(F4(F4(F4(F4(F4(F4(F4(F4(F4(F4(F4(F4(Дј«ожТожТожТожТожТожТожТожТожТожТожТожТожТожТожТожТожТожТожТожТожТожТожТожТожТожТожТожТожТожТЌЏvN\0N\0N\0N\0N\0N\0N\0N\0sy[ЕА«иаМожТожТожТожТожТожТожТожТожТожТожТожТожТожТожТожТожТожТґІњN\0N\0N\0N\0N\0N\0N\0N\0N\0N\0N\0N\0N\0N\0N\0N\0N\0N\0N\0N\0N\0Ђ„iФО№ожТожТожТожТожТожТожТожТожТожТожТожТожТожТожТожТожТожТожТожТожТожТожТожТожТожТожТожТожТожТожТожТожТожТі«›F4(F4(F4(F4(F4(F4(F4(F4(F4(F4(F4(F4(F4(F4(F4(F4(F4(F4(F4(F4(F4(F4(F4(F4(F4(F4(F4(F4(F4(F4(F4(F4(F4(F4(F4(F4(F4(F4(F4(F4(УЛ№ожТожТожТожТожТожТожТожТожТожТожТожТожТожТожТожТожТожТожТожТожТожТожТожТожТожТожТожТожТожТЌЏvN\0N\0N\0N\0N\0N\0N\0N\0N\0N\0bkIЅ№¤ожТожТожТожТожТожТожТожТожТожТожТожТожТожТожТожТожТґІњN\0N\0N\0N\0N\0N\0N\0N\0N\0N\0N\0N\0N\0N\0N\0N\0N\0N\0N\0sy[ЕА«ожТожТожТожТожТожТожТожТожТожТожТожТожТожТожТожТожТожТожТожТожТожТожТожТожТожТожТожТожТожТожТожТожТожТожТожТі«›F4(F4(F4(F4(F4(F4(F4(F4(F4(F4(F4(F4(F4(F4(F4(F4(F4(F4(F4(F4(F4(F4(F4(F4(F4(F4(F4(F4(F4(F4(F4(F4(F4(F4(F4(F4(F4(F4(F4(F4(УЛ№ожТожТожТожТожТожТожТожТожТожТожТожТожТожТожТожТожТожТожТожТожТожТожТожТожТожТожТожТожТожТЅ№¤N\0N\0N\0N\0N\0N\0N\0N\0N\0N\0N\0N\0sy[МЗіожТожТожТожТожТожТожТожТожТожТожТожТожТожТожТґІњN\0N\0N\0N\0N\0N\0N\0N\0N\0N\0N\0N\0N\0N\0N\0N\0N\0ЌЏvЕА«ожТожТожТожТожТожТожТожТожТожТожТожТожТожТожТожТожТожТожТожТожТожТожТожТожТожТожТожТожТожТожТожТожТожТожТожТожТожТі«›F4(F4(F4(F4(F4(F4(F4(F4(F4(F4(F4(F4(F4(F4(F4(F4(F4(F4(F4(F4(F4(F4(F4(F4(F4(F4(F4(F4(F4(F4(F4(F4(F4(F4(F4(F4(F4(F4(F4(F4(ожТожТожТожТожТожТожТожТожТожТожТожТожТожТожТожТожТожТожТожТожТожТожТожТожТожТожТожТожТожТожТиаМbkIN\0N\0N\0N\0N\0N\0N\0N\0N\0N\0N\0N\0N\0ЌЏvбЪЖожТожТожТожТожТожТожТожТожТожТожТожТожТґІњN\0N\0N\0N\0N\0N\0N\0N\0N\0N\0N\0N\0N\0N\0bkI«Є“ЫФАожТожТожТожТожТожТожТожТожТожТожТожТожТожТожТожТожТожТожТожТожТожТожТожТожТожТожТожТожТожТожТожТожТожТожТожТожТожТожТожТі«›F4(F4(F4(F4(F4(F4(F4(F4(F4(F4(F4(F4(F4(F4(F4(F4(F4(F4(F4(F4(F4(F4(F4(F4(F4(F4(F4(F4(F4(F4(F4(F4(F4(F4(F4(F4(F4(F4(F4(F4(ожТожТожТожТожТожТожТожТожТожТожТожТожТожТожТожТожТожТожТожТожТожТожТожТожТожТожТожТожТожТожТожТМЗіN\0N\0N\0N\0N\0N\0N\0N\0N\0N\0N\0N\0N\0N\0bkIЅ№¤ожТожТожТожТожТожТожТожТожТожТожТожТґІњN\0bkIN\0N\0N\0N\0N\0N\0N\0N\0N\0Ђ„i«Є“МЗіожТожТожТожТожТожТожТожТожТожТожТожТожТожТожТожТожТожТожТожТожТожТожТожТожТожТожТожТожТожТожТожТожТожТожТожТожТожТожТожТожТожТожТі«›F4(F4(F4(F4(F4(F4(F4(F4(F4(F4(F4(F4(F4(F4(F4(F4(F4(F4(F4(F4(F4(F4(F4(F4(F4(F4(F4(F4(F4(F4(F4(F4(F4(F4(F4(F4(F4(F4(F4(}sgожТожТожТожТожТожТожТожТожТожТожТожТожТожТожТожТожТожТожТожТожТожТожТожТожТожТожТожТожТожТожТожТожТЂN\0N\0N\0N\0N\0N\0N\0N\0N\0N\0N\0N\0N\0N\0N\0ЌЏvиаМожТожТожТожТожТожТожТожТожТожТґІњN\0ЌЏvЫФАґІњўЎЉЌЏvЌЏvґІњґІњФО№иаМожТожТожТожТожТожТожТожТожТожТожТожТожТожТожТожТожТожТожТожТожТожТожТожТожТожТожТожТожТожТожТожТожТожТожТожТожТожТожТожТожТожТожТожТожТожТі«›F4(F4(F4(F4(F4(F4(F4(F4(F4(F4(F4(F4(F4(F4(F4(F4(F4(F4(F4(F4(F4(F4(F4(F4(F4(F4(F4(F4(F4(F4(F4(F4(F4(F4(F4(F4(F4(F4(F4(ЉЃtожТожТожТожТожТожТожТожТожТожТожТожТожТожТожТожТожТожТожТожТожТожТожТожТожТожТожТожТожТожТожТожТожТиаМЂ„iN\0N\0N\0N\0N\0N\0N\0N\0N\0N\0N\0N\0N\0N\0N\0bkIФО№ожТожТожТожТожТожТожТожТожТґІњN\0ЌЏvожТожТожТожТожТожТожТожТожТожТожТожТожТожТожТожТожТожТожТожТожТожТожТожТожТожТожТожТожТожТожТожТожТожТожТожТожТожТожТожТожТожТожТожТожТожТожТожТожТожТожТожТожТожТожТУЛ№F4(F4(F4(F4(F4(F4(F4(F4(F4(F4(F4(F4(F4(F4(F4(F4(F4(F4(F4(F4(F4(F4(F4(F4(F4(F4(F4(F4(F4(F4(F4(F4(F4(F4(F4(F4(F4(F4(F4(•ЌожТожТожТожТожТожТожТожТожТожТожТожТожТожТожТожТожТожТожТожТожТожТожТожТожТожТожТожТожТожТожТожТожТожТбЪЖbkIN\0N\0N\0N\0N\0N\0N\0N\0N\0N\0N\0N\0N\0N\0N\0N\0ґІњожТожТожТожТожТожТожТожТґІњN\0ЌЏvожТожТожТожТожТожТожТожТожТожТожТожТожТожТожТожТожТожТожТожТожТожТожТожТожТожТожТожТожТожТожТожТожТожТожТожТожТожТожТожТожТожТожТожТожТожТожТожТожТожТожТожТожТожТожТУЛ№F4(F4(F4(F4(F4(F4(F4(F4(F4(F4(F4(F4(F4(F4(F4(F4(F4(F4(F4(F4(F4(F4(F4(F4(F4(F4(F4(F4(F4(F4(F4(F4(F4(F4(F4(F4(F4(F4(F4(і«›ожТожТожТожТожТожТожТожТожТожТожТожТожТожТожТожТожТожТожТожТожТожТожТожТожТожТожТожТожТожТожТожТожТожТожТЫФАbkIN\0N\0N\0N\0N\0N\0N\0N\0N\0N\0N\0N\0N\0N\0N\0N\0ўЎЉиаМожТожТожТожТожТожТЂN\0ЌЏvожТожТожТожТожТожТожТожТожТожТожТожТожТожТожТожТожТожТожТожТожТожТожТожТожТожТожТожТожТожТожТожТожТожТожТожТожТожТожТожТожТожТожТожТожТожТожТожТожТожТожТожТожТожТожТУЛ№F4(F4(F4(F4(F4(F4(F4(F4(F4(F4(F4(F4(F4(F4(F4(F4(F4(F4(F4(F4(F4(F4(F4(F4(F4(F4(F4(F4(F4(F4(F4(F4(F4(F4(F4(F4(F4(F4(F4(і«›ожТожТожТожТожТожТожТожТожТожТожТожТожТожТожТожТожТожТожТожТожТожТожТожТожТожТожТожТожТожТожТожТожТожТожТожТЫФАbkIN\0N\0N\0N\0N\0N\0N\0N\0N\0N\0N\0N\0N\0N\0N\0N\0Ђ„iиаМожТожТожТожТожТЌЏvN\0ЌЏvожТожТожТожТожТожТожТожТожТожТожТожТожТожТожТожТожТожТожТожТожТожТожТожТожТожТожТожТожТожТожТожТожТожТожТожТожТожТожТожТожТожТожТожТожТожТожТожТожТожТожТожТожТожТожТУЛ№F4(F4(F4(F4(F4(F4(F4(F4(F4(F4(F4(F4(F4(F4(F4(F4(F4(F4(F4(F4(F4(F4(F4(F4(F4(F4(F4(F4(F4(F4(F4(F4(F4(F4(F4(F4(F4(F4(F4(МГІожТожТожТожТожТожТожТожТожТожТожТожТожТожТожТожТожТожТожТожТожТожТожТожТожТожТожТожТожТожТожТожТожТожТожТожТожТЫФАbkIN\0N\0N\0N\0N\0N\0N\0N\0N\0N\0N\0N\0N\0N\0N\0N\0Ђ„iиаМожТожТожТожТЌЏvN\0ЌЏvожТожТожТожТожТожТожТожТожТожТожТожТожТожТожТожТожТожТожТожТожТожТожТожТожТожТожТожТожТожТожТожТожТожТожТожТожТожТожТожТожТожТожТожТожТожТожТожТожТожТожТожТожТожТожТУЛ№F4(F4(F4(F4(F4(F4(F4(F4(F4(F4(F4(F4(F4(F4(F4(F4(F4(F4(F4(F4(F4(F4(F4(F4(F4(F4(F4(F4(F4(F4(F4(F4(F4(F4(F4(F4(F4(F4(F4(УЛ№ожТожТожТожТожТожТожТожТожТожТожТожТожТожТожТожТожТожТожТожТожТожТожТожТожТожТожТожТожТожТожТожТожТожТожТожТожТожТбЪЖЂ„iN\0N\0N\0N\0N\0N\0N\0N\0N\0N\0N\0N\0N\0N\0N\0N\0Ђ„iиаМожТожТожТЌЏvN\0ЌЏvожТожТожТожТожТожТожТожТожТожТожТожТожТожТожТожТожТожТожТожТожТожТожТожТожТожТожТожТожТожТожТожТожТожТожТожТожТожТожТожТожТожТожТожТожТожТожТожТожТожТожТожТожТожТожТУЛ№F4(F4(F4(F4(F4(F4(F4(F4(F4(F4(F4(F4(F4(F4(F4(F4(F4(F4(F4(F4(F4(F4(F4(F4(F4(F4(F4(F4(F4(F4(F4(F4(F4(F4(F4(F4(F4(F4(F4(ЪТАожТожТожТожТожТожТожТожТожТожТожТожТожТожТожТожТожТожТожТожТожТожТожТожТожТожТожТожТожТожТожТожТожТожТожТожТожТожТожТиаМЌЏvN\0N\0N\0N\0N\0N\0N\0N\0N\0N\0N\0N\0N\0N\0N\0N\0Ђ„iиаМожТожТЌЏvN\0ЌЏvожТожТожТожТожТожТожТожТожТожТожТожТожТожТожТожТожТожТожТожТожТожТожТожТожТожТожТожТожТожТожТожТожТожТожТожТожТожТожТожТожТожТожТожТожТожТожТожТожТожТожТожТожТожТожТУЛ№F4(F4(F4(F4(F4(F4(F4(F4(F4(F4(F4(F4(F4(F4(F4(F4(F4(F4(F4(F4(F4(F4(F4(F4(F4(F4(F4(F4(F4(F4(F4(F4(F4(F4(F4(F4(F4(F4(F4(ожТожТожТожТожТожТожТожТожТожТожТожТожТожТожТожТожТожТожТожТожТожТожТожТожТожТожТожТожТожТожТожТожТожТожТожТожТожТожТожТожТожТґІњN\0N\0N\0N\0N\0N\0N\0N\0N\0N\0N\0N\0N\0N\0N\0N\0Ђ„iожТожТЌЏvN\0ўЎЉожТожТожТожТожТожТожТожТожТожТожТожТожТожТожТожТожТожТожТожТожТожТожТожТожТожТожТожТожТожТожТожТожТожТожТожТожТожТожТожТожТожТожТожТожТожТожТожТожТожТожТожТожТожТожТожТF4(F4(F4(F4(F4(F4(F4(F4(F4(F4(F4(F4(F4(F4(F4(F4(F4(F4(F4(F4(F4(F4(F4(F4(F4(F4(F4(F4(F4(F4(F4(F4(F4(F4(F4(F4(F4(F4(F4(ожТожТожТожТожТожТожТожТожТожТожТожТожТожТожТожТожТожТожТожТожТожТожТожТожТожТожТожТожТожТожТожТожТожТожТожТожТожТожТожТожТожТожТФО№bkIN\0N\0N\0N\0N\0N\0N\0N\0N\0N\0N\0N\0N\0N\0N\0ўЎЉожТЌЏvN\0ґІњожТожТожТожТожТожТожТожТожТожТожТожТожТожТожТожТожТожТожТожТожТожТожТожТожТожТожТожТожТожТожТожТожТожТожТожТожТожТожТожТожТожТожТожТожТожТожТожТожТожТожТожТожТожТожТожТF4(F4(F4(F4(F4(F4(F4(F4(F4(F4(F4(F4(F4(F4(F4(F4(F4(F4(F4(F4(F4(F4(F4(F4(F4(F4(F4(F4(F4(F4(F4(F4(F4(F4(F4(F4(F4(F4(ЉЃtожТожТожТожТожТожТожТожТожТожТожТожТожТожТожТожТожТожТожТожТожТожТожТожТожТожТожТожТожТожТожТожТожТожТожТожТожТожТожТожТожТожТожТожТиаМЂN\0N\0N\0N\0N\0N\0N\0N\0N\0N\0N\0N\0N\0N\0N\0МЗіЌЏvN\0ґІњожТожТожТожТожТожТожТожТожТожТожТожТожТожТожТожТожТожТожТожТожТожТожТожТожТожТожТожТожТожТожТожТожТожТожТожТожТожТожТожТожТожТожТожТожТожТожТожТожТожТожТожТожТожТожТожТF4(F4(F4(F4(F4(F4(F4(F4(F4(F4(F4(F4(F4(F4(F4(F4(F4(F4(F4(F4(F4(F4(F4(F4(F4(F4(F4(F4(F4(F4(F4(F4(F4(F4(F4(F4(F4(F4(ЉЃtожТожТожТожТожТожТожТожТожТожТожТожТожТожТожТожТожТожТожТожТожТожТожТожТожТожТожТожТожТожТожТожТожТожТожТожТожТожТожТожТожТожТожТожТожТожТЕА«bkIN\0N\0N\0N\0N\0N\0N\0N\0N\0N\0N\0N\0N\0bkIsy[N\0ґІњожТожТожТожТожТожТожТожТожТожТожТожТожТожТожТожТожТожТожТожТожТожТожТожТожТожТожТожТожТожТожТожТожТожТожТожТожТожТожТожТожТожТожТожТожТожТожТожТожТожТожТожТожТожТожТожТF4(F4(F4(F4(F4(F4(F4(F4(F4(F4(F4(F4(F4(F4(F4(F4(F4(F4(F4(F4(F4(F4(F4(F4(F4(F4(F4(F4(F4(F4(F4(F4(F4(F4(F4(F4(F4(F4( —‰ожТожТожТожТожТожТожТожТожТожТожТожТожТожТожТожТожТожТожТожТожТожТожТожТожТожТожТожТожТожТожТожТожТожТожТожТожТожТожТожТожТожТожТожТожТожТожТиаМўЎЉN\0N\0N\0N\0N\0N\0N\0N\0N\0N\0N\0N\0N\0N\0N\0ґІњожТожТожТожТожТожТожТожТожТожТожТожТожТожТожТожТожТожТожТожТожТожТожТожТожТожТожТожТожТожТожТожТожТожТожТожТожТожТожТожТожТожТожТожТожТожТожТожТожТожТожТожТожТожТожТожТF4(F4(F4(F4(F4(F4(F4(F4(F4(F4(F4(F4(F4(F4(F4(F4(F4(F4(F4(F4(F4(F4(F4(F4(F4(F4(F4(F4(F4(F4(F4(F4(F4(F4(F4(F4(F4(F4(і«›ожТожТожТожТожТожТожТожТожТожТожТожТожТожТожТожТожТожТожТожТожТожТожТожТожТожТожТожТожТожТожТожТожТожТожТожТожТожТожТожТожТожТожТожТожТожТожТожТожТФО№ЌЏvN\0N\0N\0N\0N\0N\0N\0N\0N\0N\0N\0N\0N\0ґІњожТожТожТожТожТожТожТожТожТожТожТожТожТожТожТожТожТожТожТожТожТожТожТожТожТожТожТожТожТожТожТожТожТожТожТожТожТожТожТожТожТожТожТожТожТожТожТожТожТожТожТожТожТожТожТожТF4(F4(F4(F4(F4(F4(F4(F4(F4(F4(F4(F4(F4(F4(F4(F4(F4(F4(F4(F4(F4(F4(F4(F4(F4(F4(F4(F4(F4(F4(F4(F4(F4(F4(F4(F4(F4(F4(і«›ожТожТожТожТожТожТожТожТожТожТожТожТожТожТожТожТожТожТожТожТожТожТожТожТожТожТожТожТожТожТожТожТожТожТожТожТожТожТожТожТожТожТожТожТожТожТожТожТожТожТожТФО№ЌЏvN\0N\0N\0N\0N\0N\0N\0N\0N\0N\0N\0ґІњожТожТожТожТожТожТожТожТожТожТожТожТожТожТожТожТожТожТожТожТожТожТожТожТожТожТожТожТожТожТожТожТожТожТожТожТожТожТожТожТожТожТожТожТожТожТожТожТожТожТожТожТожТожТожТожТ]PEF4(F4(F4(F4(F4(F4(F4(F4(F4(F4(F4(F4(F4(F4(F4(F4(F4(F4(F4(F4(F4(F4(F4(F4(F4(F4(F4(F4(F4(F4(F4(F4(F4(F4(F4(F4(F4(УЛ№ожТожТожТожТожТожТожТожТожТожТожТожТожТожТожТожТожТожТожТожТожТожТожТожТожТожТожТожТожТожТожТожТожТожТожТожТожТожТожТожТожТожТожТожТожТожТожТожТожТожТожТожТожТФО№ўЎЉN\0N\0N\0N\0N\0N\0N\0N\0N\0ґІњожТожТожТожТожТожТожТожТожТожТожТожТожТожТожТожТожТожТожТожТожТожТожТожТожТожТожТожТожТожТожТожТожТожТожТожТожТожТожТожТожТожТожТожТожТожТожТожТожТожТожТожТожТожТожТожТЉЃtF4(F4(F4(F4(F4(F4(F4(F4(F4(F4(F4(F4(F4(F4(F4(F4(F4(F4(F4(F4(F4(F4(F4(F4(F4(F4(F4(F4(F4(F4(F4(F4(F4(F4(F4(F4(F4(УЛ№ожТожТожТожТожТожТожТожТожТожТожТожТожТожТожТожТожТожТожТожТожТожТожТожТожТожТожТожТожТожТожТожТожТожТожТожТожТожТожТожТожТожТожТожТожТожТожТожТожТожТожТожТожТожТожТиаМЕА«ЂbkIN\0N\0N\0N\0N\0ґІњожТожТожТожТожТожТожТожТожТожТожТожТожТожТожТожТожТожТожТожТожТожТожТЫФАФО№бЪЖожТожТожТожТожТожТожТожТожТожТожТожТожТожТожТожТожТожТожТожТожТожТожТожТожТожТожТожТожТожТЉЃtF4(F4(F4(F4(F4(F4(F4(F4(F4(F4(F4(F4(F4(F4(F4(F4(F4(F4(F4(F4(F4(F4(F4(F4(F4(F4(F4(F4(F4(F4(F4(F4(F4(F4(F4(F4(F4(бЩЖожТожТожТожТожТожТожТожТожТожТожТожТожТожТожТожТожТожТожТожТожТожТожТожТожТожТожТожТожТожТожТожТожТожТожТожТожТожТожТожТожТожТожТожТожТожТожТожТожТожТожТожТожТожТожТожТожТожТожТожТожТожТN\0N\0ЕА«ожТожТожТожТожТожТожТожТожТожТожТожТожТожТожТожТожТожТФО№ґІњЌЏvbkIN\0N\0N\0N\0bkIўЎЉиаМожТожТожТожТожТожТожТожТожТожТожТожТожТожТожТожТожТожТожТожТожТожТожТожТожТожТожТЉЃtF4(F4(F4(F4(F4(F4(F4(F4(F4(F4(F4(F4(F4(F4(F4(F4(F4(F4(F4(F4(F4(F4(F4(F4(F4(F4(F4(F4(F4(F4(F4(F4(F4(F4(F4(F4(F4(ожТожТожТожТожТожТожТожТожТожТожТожТожТожТожТожТожТожТожТожТожТожТожТожТожТожТожТожТожТожТожТожТожТожТожТожТожТожТожТожТожТожТожТожТожТожТожТожТожТожТожТожТожТожТожТожТожТожТожТожТожТожТожТN\0N\0ФО№ожТожТожТожТожТожТожТожТожТожТожТожТожТожТожТМЗіўЎЉbkIN\0N\0N\0N\0N\0N\0N\0N\0N\0N\0ЌЏvожТожТожТожТожТожТожТожТожТожТожТожТожТожТожТожТожТожТожТожТожТожТожТожТожТожТожТЉЃtF4(F4(F4(F4(F4(F4(F4(F4(F4(F4(F4(F4(F4(F4(F4(F4(F4(F4(F4(F4(F4(F4(F4(F4(F4(F4(F4(F4(F4(F4(F4(F4(F4(F4(F4(F4(F4(ожТожТожТожТожТожТожТожТожТожТожТожТожТожТожТожТожТожТожТожТожТожТожТожТожТожТожТожТожТожТожТожТожТожТожТожТожТожТожТожТожТожТожТожТожТожТожТожТожТожТожТожТожТожТожТожТожТожТожТожТожТожТбЪЖN\0N\0ФО№ожТожТожТожТожТожТожТожТожТожТожТожТбЪЖґІњsy[N\0N\0N\0N\0N\0N\0N\0N\0N\0N\0N\0N\0N\0N\0ожТожТожТожТожТожТожТожТожТожТожТожТожТожТожТожТожТожТожТожТожТожТожТожТожТожТожТЉЃtF4(F4(F4(F4(F4(F4(F4(F4(F4(F4(F4(F4(F4(F4(F4(F4(F4(F4(F4(F4(F4(F4(F4(F4(F4(F4(F4(F4(F4(F4(F4(F4(F4(F4(F4(F4(ЉЃtожТожТожТожТожТожТожТожТожТожТожТожТожТожТожТожТожТожТожТожТожТожТожТожТожТожТожТожТожТожТожТожТожТожТожТожТожТожТожТожТожТожТожТожТожТожТожТожТожТожТожТожТожТожТожТожТожТожТожТожТожТожТФО№N\0N\0ФО№ожТожТожТожТожТожТожТожТожТожТбЪЖўЎЉN\0N\0N\0N\0N\0N\0N\0N\0N\0N\0N\0N\0N\0N\0N\0N\0bkIожТожТожТожТожТожТожТожТожТожТожТожТожТожТожТожТожТожТожТожТожТожТожТожТожТожТожТЉЃtF4(F4(F4(F4(F4(F4(F4(F4(F4(F4(F4(F4(F4(F4(F4(F4(F4(F4(F4(F4(F4(F4(F4(F4(F4(F4(F4(F4(F4(F4(F4(F4(F4(F4(F4(F4(ЉЃtожТожТожТожТожТожТожТожТожТожТожТожТожТожТожТожТожТожТожТожТожТожТожТожТожТожТожТожТожТожТожТожТожТожТожТожТожТожТожТожТожТожТожТожТожТожТожТожТожТожТожТожТожТожТожТожТожТожТожТожТожТожТФО№N\0N\0ФО№ожТожТожТожТожТожТожТожТиаМўЎЉN\0N\0N\0N\0N\0N\0N\0N\0N\0N\0N\0N\0N\0N\0N\0N\0N\0N\0ўЎЉожТожТожТожТожТожТожТожТожТожТожТожТожТожТожТожТожТожТожТожТожТожТожТожТожТожТожТ —‰F4(F4(F4(F4(F4(F4(F4(F4(F4(F4(F4(F4(F4(F4(F4(F4(F4(F4(F4(F4(F4(F4(F4(F4(F4(F4(F4(F4(F4(F4(F4(F4(F4(F4(F4(F4(ЄЎ’ожТожТожТожТожТожТожТожТожТожТожТожТожТожТожТожТожТожТожТожТожТожТожТожТожТожТожТожТожТожТожТожТожТожТожТожТожТожТожТожТожТожТожТожТожТожТожТожТожТожТожТожТожТожТожТожТожТожТожТожТожТожТФО№N\0N\0ФО№ожТожТожТожТожТожТожТґІњbkIN\0N\0N\0N\0N\0N\0N\0N\0N\0N\0N\0N\0N\0N\0N\0N\0N\0N\0bkIиаМожТожТожТожТожТожТожТожТожТожТожТожТожТожТожТожТожТожТожТожТожТожТожТожТожТожТожТі«›F4(F4(F4(F4(F4(F4(F4(F4(F4(F4(F4(F4(F4(F4(F4(F4(F4(F4(F4(F4(F4(F4(F4(F4(F4(F4(F4(F4(F4(F4(F4(F4(F4(F4(F4(F4(і«›ожТожТожТожТожТожТожТожТожТожТожТожТожТожТожТожТожТожТожТожТожТожТожТожТожТожТожТожТожТожТожТожТожТожТожТожТожТожТожТожТожТожТожТожТожТожТожТожТожТожТожТожТожТожТожТожТожТожТожТожТожТожТФО№N\0N\0ФО№ожТожТожТожТожТЫФАЂ„iN\0N\0N\0N\0N\0N\0N\0N\0N\0N\0N\0N\0N\0N\0N\0N\0N\0N\0N\0N\0МЗіожТожТожТожТожТожТожТожТожТожТожТожТожТожТожТожТожТожТожТожТожТожТожТожТожТожТожТожТі«›F4(F4(F4(F4(F4(F4(F4(F4(F4(F4(F4(F4(F4(F4(F4(F4(F4(F4(F4(F4(F4(F4(F4(F4(F4(F4(F4(F4(F4(F4(F4(F4(F4(F4(F4(F4(јіЈожТожТожТожТожТожТожТожТожТожТожТожТожТожТожТожТожТожТожТожТожТожТожТожТожТожТожТожТожТожТожТожТожТожТожТожТожТожТожТожТожТожТожТожТожТожТожТожТожТожТожТожТожТожТожТожТожТожТожТожТожТожТФО№N\0N\0ФО№ожТожТожТожТґІњN\0N\0N\0N\0N\0N\0N\0N\0N\0N\0N\0N\0N\0N\0N\0N\0N\0N\0N\0N\0N\0ЕА«ожТожТожТожТожТожТожТожТожТожТожТожТожТожТожТожТожТожТожТожТожТожТожТожТожТожТожТожТожТі«›F4(F4(F4(F4(F4(F4(F4(F4(F4(F4(F4(F4(F4(F4(F4(F4(F4(F4(F4(F4(F4(F4(F4(F4(F4(F4(F4(F4(F4(F4(F4(F4(F4(F4(F4(F4(УЛ№ожТожТожТожТожТожТожТожТожТожТожТожТожТожТожТожТожТожТожТожТожТожТожТожТожТожТожТожТожТожТожТожТожТожТожТожТожТожТожТожТожТожТожТожТожТожТожТожТожТожТожТожТожТожТожТожТожТожТожТожТожТожТФО№N\0N\0ФО№ожТожТиаМЌЏvN\0N\0N\0N\0N\0N\0N\0N\0N\0N\0N\0N\0N\0N\0N\0N\0N\0N\0N\0N\0N\0ЕА«ожТожТожТожТожТожТожТожТожТожТожТожТожТожТожТожТожТожТожТожТожТожТожТожТожТожТожТожТожТожТі«›F4(F4(F4(F4(F4(F4(F4(F4(F4(F4(F4(F4(F4(F4(F4(F4(F4(F4(F4(F4(F4(F4(F4(F4(F4(F4(F4(F4(F4(F4(F4(F4(F4(F4(F4(F4(УЛ№ожТожТожТожТожТожТожТожТожТожТожТожТожТожТожТожТожТожТожТожТожТожТожТожТожТожТожТожТожТожТожТожТожТожТожТожТожТожТожТожТожТожТожТожТожТожТожТожТожТожТожТожТожТожТожТожТожТожТожТожТожТожТФО№N\0N\0бЪЖожТЫФАЂ„iN\0N\0N\0N\0N\0N\0N\0N\0N\0N\0N\0N\0N\0N\0N\0N\0N\0N\0N\0N\0N\0ЕА«ожТожТожТожТожТожТожТожТожТожТожТожТожТожТожТожТожТожТожТожТожТожТожТожТожТожТожТожТожТожТожТі«›F4(F4(F4(F4(F4(F4(F4(F4(F4(F4(F4(F4(F4(F4(F4(F4(F4(F4(F4(F4(F4(F4(F4(F4(F4(F4(F4(F4(F4(F4(F4(F4(F4(F4(F4(F4(иаМожТожТожТожТожТожТожТожТожТожТожТожТожТожТожТожТожТожТожТожТожТожТожТожТожТожТожТожТожТожТожТожТожТожТожТожТожТожТожТожТожТожТожТожТожТожТожТожТожТожТожТожТожТожТожТожТожТожТожТожТожТожТМЗіN\0N\0ожТЫФАbkIN\0N\0N\0N\0N\0N\0N\0N\0N\0N\0N\0N\0N\0N\0N\0N\0N\0N\0N\0N\0bkIФО№ожТожТожТожТожТожТожТожТожТожТожТожТожТожТожТожТожТожТожТожТожТожТожТожТожТожТожТожТожТожТожТожТі«›F4(F4(F4(F4(F4(F4(F4(F4(F4(F4(F4(F4(F4(F4(F4(F4(F4(F4(F4(F4(F4(F4(F4(F4(F4(F4(F4(F4(F4(F4(F4(F4(F4(F4(F4(F4(ожТожТожТожТожТожТожТожТожТожТожТожТожТожТожТожТожТожТожТожТожТожТожТожТожТожТожТожТожТожТожТожТожТожТожТожТожТожТожТожТожТожТожТожТожТожТожТожТожТожТожТожТожТожТожТожТожТожТожТожТожТожТожТґІњN\0N\0иаМbkIN\0N\0N\0N\0N\0N\0N\0N\0N\0N\0N\0N\0N\0N\0N\0N\0N\0N\0N\0N\0ЂиаМожТожТожТожТожТожТожТожТожТожТожТожТожТожТожТожТожТожТожТожТожТожТожТожТожТожТожТожТожТожТожТожТожТМГІF4(F4(F4(F4(F4(F4(F4(F4(F4(F4(F4(F4(F4(F4(F4(F4(F4(F4(F4(F4(F4(F4(F4(F4(F4(F4(F4(F4(F4(F4(F4(F4(F4(F4(F4(]PEожТожТожТожТожТожТожТожТожТожТожТожТожТожТожТожТожТожТожТожТожТожТожТожТожТожТожТожТожТожТожТожТМЗіsy[N\0N\0bkIЌЏvЅ№¤бЪЖожТожТожТожТожТожТожТожТожТожТожТожТожТожТожТожТожТожТожТожТожТожТожТґІњN\0N\0Ђ„iN\0N\0N\0N\0N\0N\0N\0N\0N\0N\0N\0N\0N\0N\0N\0N\0N\0N\0N\0bkIМЗіожТожТожТожТожТожТожТожТожТожТожТожТожТожТожТожТожТожТожТожТожТожТожТожТожТожТожТожТожТожТожТожТожТожТожТУЛ№F4(F4(F4(F4(F4(F4(F4(F4(F4(F4(F4(F4(F4(F4(F4(F4(F4(F4(F4(F4(F4(F4(F4(F4(F4(F4(F4(F4(F4(F4(F4(F4(F4(F4(F4(ЉЃtожТожТожТожТожТожТожТожТожТожТожТожТожТожТожТожТожТожТожТожТожТожТожТожТожТожТожТожТожТожТожТиаМN\0N\0N\0N\0N\0N\0N\0N\0Ђ„iЕА«иаМожТожТожТожТожТожТожТожТожТожТожТожТожТожТожТожТожТожТожТожТґІњN\0N\0N\0N\0N\0N\0N\0N\0N\0N\0N\0N\0N\0N\0N\0N\0N\0N\0N\0N\0N\0«Є“иаМожТожТожТожТожТожТожТожТожТожТожТожТожТожТожТожТожТожТожТожТожТожТожТожТожТожТожТожТожТожТожТожТожТожТожТожТУЛ№F4(F4(F4(F4(F4(F4(F4(F4(F4(F4(F4(F4(F4(F4(F4(F4(F4(F4(F4(F4(F4(F4(F4(F4(F4(F4(F4(F4(F4(F4(F4(F4(F4(F4(F4(ЉЃtожТожТожТожТожТожТожТожТожТожТожТожТожТожТожТожТожТожТожТожТожТожТожТожТожТожТожТожТожТожТожТФО№N\0N\0N\0N\0N\0N\0N\0N\0N\0N\0bkIґІњиаМожТожТожТожТожТожТожТожТожТожТожТожТожТожТожТожТожТожТґІњN\0N\0N\0N\0N\0N\0N\0N\0N\0N\0N\0N\0N\0N\0N\0N\0N\0N\0N\0ўЎЉбЪЖожТожТожТожТожТожТожТожТожТожТожТожТожТожТожТожТожТожТожТожТожТожТожТожТожТожТожТожТожТожТожТожТожТожТожТожТожТожТУЛ№F4(F4(F4(F4(F4(F4(F4(F4(F4(F4(F4(F4(F4(F4(F4(F4(F4(F4(F4(F4(F4(F4(F4(F4(F4(F4(F4(F4(F4(F4(F4(F4(F4(F4(F4(ЄЎ’ожТожТожТожТожТожТожТожТожТожТожТожТожТожТожТожТожТожТожТожТожТожТожТожТожТожТожТожТожТожТожТиаМN\0N\0N\0N\0N\0N\0N\0N\0N\0N\0N\0N\0bkIґІњожТожТожТожТожТожТожТожТожТожТожТожТожТожТожТожТожТґІњN\0N\0N\0N\0N\0N\0N\0N\0N\0N\0N\0N\0N\0N\0N\0N\0N\0ўЎЉбЪЖожТожТожТожТожТожТожТожТожТожТожТожТожТожТожТожТожТожТожТожТожТожТожТожТожТожТожТожТожТожТожТожТожТожТожТожТожТожТожТожТУЛ№F4(F4(F4(F4(F4(F4(F4(F4(F4(F4(F4(F4(F4(F4(F4(F4(F4(F4(F4(F4(F4(F4(F4(F4(F4(F4(F4(F4(F4(F4(F4(F4(F4(F4(F4(і«›ожТожТожТожТожТожТожТожТожТожТожТожТожТожТожТожТожТожТожТожТожТожТожТожТожТожТожТожТожТожТожТожТЌЏvN\0N\0N\0N\0N\0N\0N\0N\0N\0N\0N\0N\0N\0sy[МЗіожТожТожТожТожТожТожТожТожТожТожТожТожТожТожТґІњN\0N\0N\0N\0N\0N\0N\0N\0N\0N\0N\0N\0N\0N\0sy[ґІњиаМожТожТожТожТожТожТожТожТожТожТожТожТожТожТожТожТожТожТожТожТожТожТожТожТожТожТожТожТожТожТожТожТожТожТожТожТожТожТожТожТожТожТУЛ№F4(F4(F4(F4(F4(F4(F4(F4(F4(F4(F4(F4(F4(F4(F4(F4(F4(F4(F4(F4(F4(F4(F4(F4(F4(F4(F4(F4(F4(F4(F4(F4(F4(F4(F4(Дј«ожТожТожТожТожТожТожТожТожТожТожТожТожТожТожТожТожТожТожТожТожТожТожТожТожТожТожТожТожТожТожТожТФО№N\0N\0N\0N\0N\0N\0N\0N\0N\0N\0N\0N\0N\0N\0N\0ЌЏvбЪЖожТожТожТожТожТожТожТожТожТожТожТожТожТґІњN\0N\0N\0N\0N\0N\0N\0N\0N\0N\0N\0sy[«Є“ЫФАожТожТожТожТожТожТожТожТожТожТожТожТожТожТожТожТожТожТожТожТожТожТожТожТожТожТожТожТожТожТожТожТожТожТожТожТожТожТожТожТожТожТожТожТожТУЛ№F4(F4(F4(F4(F4(F4(F4(F4(F4(F4(F4(F4(F4(F4(F4(F4(F4(F4(F4(F4(F4(F4(F4(F4(F4(F4(F4(F4(F4(F4(F4(F4(F4(F4(F4(УЛ№ожТожТожТожТожТожТожТожТожТожТожТожТожТожТожТожТожТожТожТожТожТожТожТожТожТожТожТожТожТожТожТожТожТЌЏvN\0N\0N\0N\0N\0N\0N\0N\0N\0N\0N\0N\0N\0N\0N\0bkIЕА«ожТожТожТожТожТожТожТожТожТожТожТожТґІњN\0sy[ЕА«ЂЌЏvЌЏvЌЏvЌЏvґІњМЗібЪЖожТожТожТожТожТожТожТожТожТожТожТожТожТожТожТожТожТожТожТожТожТожТожТожТожТожТожТожТожТожТожТожТожТожТожТожТожТожТожТожТожТожТожТожТожТожТожТожТожТF4(F4(F4(F4(F4(F4(F4(F4(F4(F4(F4(F4(F4(F4(F4(F4(F4(F4(F4(F4(F4(F4(F4(F4(F4(F4(F4(F4(F4(F4(F4(F4(F4(F4(F4(УЛ№ожТожТожТожТожТожТожТожТожТожТожТожТожТожТожТожТожТожТожТожТожТожТожТожТожТожТожТожТожТожТожТожТожТбЪЖbkIN\0N\0N\0N\0N\0N\0N\0N\0N\0N\0N\0N\0N\0N\0N\0N\0ЂиаМожТожТожТожТожТожТожТожТожТожТЌЏvN\0ЌЏvожТожТожТожТожТожТожТожТожТожТожТожТожТожТожТожТожТожТожТожТожТожТожТожТожТожТожТожТожТожТожТожТожТожТожТожТожТожТожТожТожТожТожТожТожТожТожТожТожТожТожТожТожТожТожТожТожТожТF4(F4(F4(F4(F4(F4(F4(F4(F4(F4(F4(F4(F4(F4(F4(F4(F4(F4(F4(F4(F4(F4(F4(F4(F4(F4(F4(F4(F4(F4(F4(F4(F4(F4(F4(ожТожТожТожТожТожТожТожТожТожТожТожТожТожТожТожТожТожТожТожТожТожТожТожТожТожТожТожТожТожТожТожТожТожТожТМЗіN\0N\0N\0N\0N\0N\0N\0N\0N\0N\0N\0N\0N\0N\0N\0N\0N\0sy[ЫФАожТожТожТожТожТожТожТожТожТЌЏvN\0ЌЏvожТожТожТожТожТожТожТожТожТожТожТожТожТожТожТожТожТожТожТожТожТожТожТожТожТожТожТожТожТожТожТожТожТожТожТожТожТожТожТожТожТожТожТожТожТожТожТожТожТожТожТожТожТожТожТожТожТожТF4(F4(F4(F4(F4(F4(F4(F4(F4(F4(F4(F4(F4(F4(F4(F4(F4(F4(F4(F4(F4(F4(F4(F4(F4(F4(F4(F4(F4(F4(F4(F4(F4(F4(F4(ожТожТожТожТожТожТожТожТожТожТожТожТожТожТожТожТожТожТожТожТожТожТожТожТожТожТожТожТожТожТожТожТожТожТожТожТЅ№¤N\0N\0N\0N\0N\0N\0N\0N\0N\0N\0N\0N\0N\0N\0N\0N\0N\0bkIЕА«ожТожТожТожТожТожТожТожТЌЏvN\0ЌЏvожТожТожТожТожТожТожТожТожТожТожТожТожТожТожТожТожТожТожТожТожТожТожТожТожТожТожТожТожТожТожТожТожТожТожТожТожТожТожТожТожТожТожТожТожТожТожТожТожТожТожТожТожТожТожТожТожТожТF4(F4(F4(F4(F4(F4(F4(F4(F4(F4(F4(F4(F4(F4(F4(F4(F4(F4(F4(F4(F4(F4(F4(F4(F4(F4(F4(F4(F4(F4(F4(F4(F4(F4(ncXожТожТожТожТожТожТожТожТожТожТожТожТожТожТожТожТожТожТожТожТожТожТожТожТожТожТожТожТожТожТожТожТожТожТожТожТожТўЎЉN\0N\0N\0N\0N\0N\0N\0N\0N\0N\0N\0N\0N\0N\0N\0N\0N\0N\0«Є“ожТожТожТожТожТожТожТЌЏvN\0ЌЏvожТожТожТожТожТожТожТожТожТожТожТожТожТожТожТожТожТожТожТожТожТожТожТожТожТожТожТожТожТожТожТожТожТожТожТожТожТожТожТожТожТожТожТожТожТожТожТожТожТожТожТожТожТожТожТожТожТожТF4(F4(F4(F4(F4(F4(F4(F4(F4(F4(F4(F4(F4(F4(F4(F4(F4(F4(F4(F4(F4(F4(F4(F4(F4(F4(F4(F4(F4(F4(F4(F4(F4(F4(ЉЃtожТожТожТожТожТожТожТожТожТожТожТожТожТожТожТожТожТожТожТожТожТожТожТожТожТожТожТожТожТожТожТожТожТожТожТожТожТожТўЎЉN\0N\0N\0N\0N\0N\0N\0N\0N\0N\0N\0N\0N\0N\0N\0N\0N\0N\0ўЎЉожТожТожТожТожТожТЌЏvN\0ЌЏvожТожТожТожТожТожТожТожТожТожТожТожТожТожТожТожТожТожТожТожТожТожТожТожТожТожТожТожТожТожТожТожТожТожТожТожТожТожТожТожТожТожТожТожТожТожТожТожТожТожТожТожТожТожТожТожТожТожТF4(F4(F4(F4(F4(F4(F4(F4(F4(F4(F4(F4(F4(F4(F4(F4(F4(F4(F4(F4(F4(F4(F4(F4(F4(F4(F4(F4(F4(F4(F4(F4(F4(F4(ЉЃtожТожТожТожТожТожТожТожТожТожТожТожТожТожТожТожТожТожТожТожТожТожТожТожТожТожТожТожТожТожТожТожТожТожТожТожТожТожТожТўЎЉN\0N\0N\0N\0N\0N\0N\0N\0N\0N\0N\0N\0N\0N\0N\0N\0N\0N\0ўЎЉожТожТожТожТожТЌЏvN\0ЌЏvожТожТожТожТожТожТожТожТожТожТожТожТожТожТожТожТожТожТожТожТожТожТожТожТожТожТожТожТожТожТожТожТожТожТожТожТожТожТожТожТожТожТожТожТожТожТожТожТожТожТожТожТожТожТожТожТожТожТ]PEF4(F4(F4(F4(F4(F4(F4(F4(F4(F4(F4(F4(F4(F4(F4(F4(F4(F4(F4(F4(F4(F4(F4(F4(F4(F4(F4(F4(F4(F4(F4(F4(F4(і«›ожТожТожТожТожТожТожТожТожТожТожТожТожТожТожТожТожТожТожТожТожТожТожТожТожТожТожТожТожТожТожТожТожТожТожТожТожТожТожТожТўЎЉN\0N\0N\0N\0N\0N\0N\0N\0N\0N\0N\0N\0N\0N\0N\0N\0N\0N\0ўЎЉожТожТожТожТЌЏvN\0ЌЏvожТожТожТожТожТожТожТожТожТожТожТожТожТожТожТожТожТожТожТожТожТожТожТожТожТожТожТожТожТожТожТожТожТожТожТожТожТожТожТожТожТожТожТожТожТожТожТожТожТожТожТожТожТожТожТожТожТожТЉЃtF4(F4(F4(F4(F4(F4(F4(F4(F4(F4(F4(F4(F4(F4(F4(F4(F4(F4(F4(F4(F4(F4(F4(F4(F4(F4(F4(F4(F4(F4(F4(F4(F4(і«›ожТожТожТожТожТожТожТожТожТожТожТожТожТожТожТожТожТожТожТожТожТожТожТожТожТожТожТожТожТожТожТожТожТожТожТожТожТожТожТожТожТЕА«N\0N\0N\0N\0N\0N\0N\0N\0N\0N\0N\0N\0N\0N\0N\0N\0N\0N\0ўЎЉожТожТожТЌЏvN\0ЌЏvожТожТожТожТожТожТожТожТожТожТожТожТожТожТожТожТожТожТожТожТожТожТожТожТожТожТожТожТожТожТожТожТожТожТожТожТожТожТожТожТожТожТожТожТожТожТожТожТожТожТожТожТожТожТожТожТожТожТЉЃtF4(F4(F4(F4(F4(F4(F4(F4(F4(F4(F4(F4(F4(F4(F4(F4(F4(F4(F4(F4(F4(F4(F4(F4(F4(F4(F4(F4(F4(F4(F4(F4(F4(Дј«ожТожТожТожТожТожТожТожТожТожТожТожТожТожТожТожТожТожТожТожТожТожТожТожТожТожТожТожТожТожТожТожТожТожТожТожТожТожТожТожТожТожТФО№bkIN\0N\0N\0N\0N\0N\0N\0N\0N\0N\0N\0N\0N\0N\0N\0N\0N\0«Є“ожТожТN\0N\0ўЎЉожТожТожТожТожТожТожТожТожТожТожТожТожТожТожТожТожТожТожТожТожТожТожТожТожТожТожТожТожТожТожТожТожТожТожТожТожТожТожТожТожТожТожТожТожТожТожТожТожТожТожТожТожТожТожТожТожТожТЉЃtF4(F4(F4(F4(F4(F4(F4(F4(F4(F4(F4(F4(F4(F4(F4(F4(F4(F4(F4(F4(F4(F4(F4(F4(F4(F4(F4(F4(F4(F4(F4(F4(F4(УЛ№ожТожТожТожТожТожТожТожТожТожТожТожТожТожТожТожТожТожТожТожТожТожТожТожТожТожТожТожТожТожТожТожТожТожТожТожТожТожТожТожТожТожТожТбЪЖЂ„iN\0N\0N\0N\0N\0N\0N\0N\0N\0N\0N\0N\0N\0N\0N\0N\0N\0ЕА«ожТN\0N\0ґІњожТожТожТожТожТожТожТожТожТожТожТожТожТожТожТожТожТожТожТожТожТожТожТожТожТожТожТожТожТожТожТожТожТожТожТожТожТожТожТожТожТожТожТожТожТожТожТожТожТожТожТожТожТожТожТожТожТожТЉЃtF4(F4(F4(F4(F4(F4(F4(F4(F4(F4(F4(F4(F4(F4(F4(F4(F4(F4(F4(F4(F4(F4(F4(F4(F4(F4(F4(F4(F4(F4(F4(F4(F4(ЪТАожТожТожТожТожТожТожТожТожТожТожТожТожТожТожТожТожТожТожТожТожТожТожТожТожТожТожТожТожТожТожТожТожТожТожТожТожТожТожТожТожТожТожТожТожТ«Є“N\0N\0N\0N\0N\0N\0N\0N\0N\0N\0N\0N\0N\0N\0N\0N\0bkIбЪЖN\0N\0ґІњожТожТожТожТожТожТожТожТожТожТожТожТожТожТожТожТожТожТожТожТожТожТожТожТожТожТожТожТожТожТожТожТожТожТожТожТожТожТожТожТожТожТожТожТожТожТожТожТожТожТожТожТожТожТожТожТожТожТЉЃtF4(F4(F4(F4(F4(F4(F4(F4(F4(F4(F4(F4(F4(F4(F4(F4(F4(F4(F4(F4(F4(F4(F4(F4(F4(F4(F4(F4(F4(F4(F4(F4(F4(ожТожТожТожТожТожТожТожТожТожТожТожТожТожТожТожТожТожТожТожТожТожТожТожТожТожТожТожТожТожТожТожТожТожТожТожТожТожТожТожТожТожТожТожТожТожТожТФО№sy[N\0N\0N\0N\0N\0N\0N\0N\0N\0N\0N\0N\0N\0N\0N\0ЌЏvN\0N\0ґІњожТожТожТожТожТожТожТожТожТожТожТожТожТожТожТожТожТожТожТожТожТожТожТожТожТожТожТожТожТожТожТожТожТожТожТожТожТожТожТожТожТожТожТожТожТожТожТожТожТожТожТожТожТожТожТожТожТожТЉЃtF4(F4(F4(F4(F4(F4(F4(F4(F4(F4(F4(F4(F4(F4(F4(F4(F4(F4(F4(F4(F4(F4(F4(F4(F4(F4(F4(F4(F4(F4(F4(F4(F4(ожТожТожТожТожТожТожТожТожТожТожТожТожТожТожТожТожТожТожТожТожТожТожТожТожТожТожТожТожТожТожТожТожТожТожТожТожТожТожТожТожТожТожТожТожТожТожТожТиаМ«Є“N\0N\0N\0N\0N\0N\0N\0N\0N\0N\0N\0N\0N\0N\0N\0N\0N\0ґІњожТожТожТожТожТожТожТожТожТожТожТожТожТожТожТожТожТожТожТожТожТожТожТожТожТожТожТожТожТожТожТожТожТожТожТожТожТожТожТожТожТожТожТожТожТожТожТожТожТожТожТожТожТожТожТожТожТожТ —‰F4(F4(F4(F4(F4(F4(F4(F4(F4(F4(F4(F4(F4(F4(F4(F4(F4(F4(F4(F4(F4(F4(F4(F4(F4(F4(F4(F4(F4(F4(F4(F4(}sgожТожТожТожТожТожТожТожТожТожТожТожТожТожТожТожТожТожТожТожТожТожТожТожТожТожТожТожТожТожТожТожТожТожТожТожТожТожТожТожТожТожТожТожТожТожТожТожТожТожТЫФАЌЏvN\0N\0N\0N\0N\0N\0N\0N\0N\0N\0N\0N\0N\0N\0N\0ґІњожТожТожТожТожТожТожТожТожТожТожТожТожТожТожТожТожТожТожТожТожТожТожТожТожТожТожТожТожТожТожТожТожТожТожТожТожТожТожТожТожТожТожТожТожТожТожТожТожТожТожТожТожТожТожТожТожТожТі«›F4(F4(F4(F4(F4(F4(F4(F4(F4(F4(F4(F4(F4(F4(F4(F4(F4(F4(F4(F4(F4(F4(F4(F4(F4(F4(F4(F4(F4(F4(F4(F4(ЉЃtожТожТожТожТожТожТожТожТожТожТожТожТожТожТожТожТожТожТожТожТожТожТожТожТожТожТожТожТожТожТожТожТожТожТожТожТожТожТожТожТожТожТожТожТожТожТожТожТожТожТожТожТЕА«sy[N\0N\0N\0N\0N\0N\0N\0N\0N\0N\0N\0N\0N\0ґІњожТожТожТожТожТожТожТожТожТожТожТожТожТожТожТожТожТожТожТожТожТожТожТожТожТожТожТожТожТожТожТожТожТожТожТожТожТожТожТожТожТожТожТожТожТожТожТожТожТожТожТожТожТожТожТожТожТожТі«›F4(F4(F4(F4(F4(F4(F4(F4(F4(F4(F4(F4(F4(F4(F4(F4(F4(F4(F4(F4(F4(F4(F4(F4(F4(F4(F4(F4(F4(F4(F4(F4(•ЌожТожТожТожТожТожТожТожТожТожТожТожТожТожТожТожТожТожТожТожТожТожТожТожТожТожТожТожТожТожТожТожТожТожТожТожТожТожТожТожТожТожТожТожТожТожТожТожТожТожТожТожТожТожТЕА«sy[N\0N\0N\0N\0N\0N\0N\0N\0N\0N\0N\0ґІњожТожТожТожТожТожТожТожТожТожТожТожТожТожТожТожТожТожТожТожТожТожТожТожТожТожТожТожТожТожТожТожТожТожТожТожТожТожТожТожТожТожТожТожТожТожТожТожТожТожТожТожТожТожТожТожТожТожТі«›F4(F4(F4(F4(F4(F4(F4(F4(F4(F4(F4(F4(F4(F4(F4(F4(F4(F4(F4(F4(F4(F4(F4(F4(F4(F4(F4(F4(F4(F4(F4(F4(і«›ожТожТожТожТожТожТожТожТожТожТожТожТожТожТожТожТожТожТожТожТожТожТожТожТожТожТожТожТожТожТожТожТожТожТожТожТожТожТожТожТожТожТожТожТожТожТожТожТожТожТожТожТожТожТожТожТФО№ўЎЉN\0N\0N\0N\0N\0N\0N\0N\0N\0ґІњожТожТожТожТожТожТожТожТожТожТожТожТожТожТожТожТожТожТожТожТожТожТожТожТожТожТожТожТожТожТожТожТожТожТожТожТожТожТожТожТожТожТожТожТожТожТожТожТожТожТожТожТожТожТожТожТожТожТі«›F4(F4(F4(F4(F4(F4(F4(F4(F4(F4(F4(F4(F4(F4(F4(F4(F4(F4(F4(F4(F4(F4(F4(F4(F4(F4(F4(F4(F4(F4(F4(F4(і«›ожТожТожТожТожТожТожТожТожТожТожТожТожТожТожТожТожТожТожТожТожТожТожТожТожТожТожТожТожТожТожТожТожТожТожТожТожТожТожТожТожТожТожТожТожТожТожТожТожТожТожТожТожТожТожТожТожТожТиаММЗі«Є“ЌЏvЌЏvЌЏvЌЏvN\0N\0ЕА«ожТожТожТожТожТожТожТожТожТожТожТожТожТожТожТожТожТожТожТожТожТожТожТожТожТожТожТожТожТожТожТожТожТожТожТожТожТожТожТожТожТожТожТожТожТожТожТожТожТожТожТожТожТожТожТожТожТожТі«›F4(F4(F4(F4(F4(F4(F4(F4(F4(F4(F4(F4(F4(F4(F4(F4(F4(F4(F4(F4(F4(F4(F4(F4(F4(F4(F4(F4(F4(F4(F4(F4(МГІожТожТожТожТожТожТожТожТожТожТожТожТожТожТожТожТожТожТожТожТожТожТожТожТожТожТожТожТожТожТожТожТожТожТожТожТожТожТожТожТожТожТожТожТожТожТожТожТожТожТожТожТожТожТожТожТожТожТожТожТожТожТожТожТФО№N\0N\0ФО№ожТожТожТожТожТожТожТожТожТожТожТожТожТожТожТожТожТожТожТожТожТожТожТожТожТожТожТожТожТожТожТожТожТожТожТожТожТожТожТожТожТожТожТожТожТожТожТожТожТожТожТожТожТожТожТожТожТожТі«›F4(F4(F4(F4(F4(F4(F4(F4(F4(F4(F4(F4(F4(F4(F4(F4(F4(F4(F4(F4(F4(F4(F4(F4(F4(F4(F4(F4(F4(F4(F4(F4(УЛ№ожТожТожТожТожТожТожТожТожТожТожТожТожТожТожТожТожТожТожТожТожТожТожТожТожТожТожТожТожТожТожТожТожТожТожТожТожТожТожТожТожТожТожТожТожТожТожТожТожТожТожТожТожТожТожТожТожТожТожТожТожТожТожТожТФО№N\0N\0ФО№ожТожТожТожТожТожТожТожТожТожТожТожТожТожТожТожТожТожТожТожТожТожТожТожТожТожТожТожТожТожТожТожТожТожТожТожТожТожТожТожТожТожТожТожТожТожТожТожТожТожТожТожТожТожТожТожТожТожТМГІF4(F4(F4(F4(F4(F4(F4(F4(F4(F4(F4(F4(F4(F4(F4(F4(F4(F4(F4(F4(F4(F4(F4(F4(F4(F4(F4(F4(F4(F4(F4(F4(ЪТАожТожТожТожТожТожТожТожТожТожТожТожТожТожТожТожТожТожТожТожТожТожТожТожТожТожТожТожТожТожТожТожТожТожТожТожТожТожТожТожТожТожТожТожТожТожТожТожТожТожТожТожТожТожТожТожТожТожТожТожТожТожТожТожТФО№N\0N\0ФО№ожТожТожТожТожТожТожТожТожТожТожТожТожТожТожТожТожТожТожТожТожТожТожТожТожТожТожТожТожТожТожТожТожТожТожТожТожТожТожТожТожТожТожТожТожТожТожТожТожТожТожТожТожТожТожТожТожТожТУЛ№F4(F4(F4(F4(F4(F4(F4(F4(F4(F4(F4(F4(F4(F4(F4(F4(F4(F4(F4(F4(F4(F4(F4(F4(F4(F4(F4(F4(F4(F4(F4(F4(ожТожТожТожТожТожТожТожТожТожТожТожТожТожТожТожТожТожТожТожТожТожТожТожТожТожТожТожТожТожТожТожТожТожТожТожТожТожТожТожТожТожТожТожТожТожТожТожТожТожТожТожТожТожТожТожТожТожТожТожТожТожТожТожТожТФО№N\0N\0ФО№ожТожТожТожТожТожТожТожТожТожТожТожТожТожТожТожТожТожТожТожТожТожТожТожТожТожТожТожТожТожТожТожТожТожТожТожТожТожТожТожТожТожТожТожТожТожТожТожТожТожТожТожТожТожТожТожТожТожТУЛ№F4(F4(F4(F4(F4(F4(F4(F4(F4(F4(F4(F4(F4(F4(F4(F4(F4(F4(F4(F4(F4(F4(F4(F4(F4(F4(F4(F4(F4(F4(F4(F4(ожТожТожТожТожТожТожТожТожТожТожТожТожТожТожТожТожТожТожТожТожТожТожТожТожТожТожТожТожТожТожТожТожТожТожТожТожТожТожТожТожТожТожТожТожТожТожТожТожТожТожТожТожТожТожТожТожТожТожТожТожТожТожТожТожТФО№N\0N\0ФО№ожТожТожТожТожТожТожТожТожТожТожТожТожТожТожТожТожТожТожТожТожТожТожТожТожТожТожТожТожТожТожТожТожТожТожТожТожТожТожТожТожТожТожТожТожТожТожТожТожТожТожТожТожТожТожТожТожТожТУЛ№F4(F4(F4(F4(F4(F4(F4(F4(F4(F4(F4(F4(F4(F4(F4(F4(F4(F4(F4(F4(F4(F4(F4(F4(F4(F4(F4(F4(F4(F4(F4(ЉЃtожТожТожТожТожТожТожТожТожТожТожТожТожТожТожТожТожТожТожТожТожТожТожТожТожТожТожТожТожТожТожТожТожТожТожТожТожТожТожТожТожТожТожТожТожТожТожТожТожТожТожТожТожТожТожТожТожТожТожТожТожТожТожТожТожТФО№N\0N\0ФО№ожТожТожТожТожТожТожТожТожТожТожТожТожТожТожТожТожТожТожТожТожТожТожТожТожТожТожТожТожТожТожТожТожТожТожТожТожТожТожТожТожТожТожТожТожТожТожТожТожТожТожТожТожТожТожТожТожТожТУЛ№F4(F4(F4(F4(F4(F4(F4(F4(F4(F4(F4(F4(F4(F4(F4(F4(F4(F4(F4(F4(F4(F4(F4(F4(F4(F4(F4(F4(F4(F4(F4(ЉЃtожТожТожТожТожТожТожТожТожТожТожТожТожТожТожТожТожТожТожТожТожТожТожТожТожТожТожТожТожТожТожТожТожТожТожТожТожТожТожТожТожТожТожТожТожТожТожТожТожТожТожТожТожТожТожТожТожТожТожТожТожТожТожТожТожТЕА«N\0N\0ФО№ожТожТожТожТожТожТожТожТожТожТожТожТожТожТожТожТожТожТожТожТожТожТожТожТожТожТожТожТожТожТожТожТожТожТожТожТожТожТожТожТожТожТожТожТожТожТожТожТожТожТожТожТожТожТожТожТожТожТУЛ№F4(F4(F4(F4(F4(F4(F4(F4(F4(F4(F4(F4(F4(F4(F4(F4(F4(F4(F4(F4(F4(F4(F4(F4(F4(F4(F4(F4(F4(F4(F4( —‰ожТожТожТожТожТожТожТожТожТожТожТожТожТожТожТожТожТожТожТожТожТожТожТожТожТожТожТожТожТожТожТожТожТожТожТожТожТожТожТожТожТожТожТожТожТожТожТожТожТожТожТожТожТожТожТожТожТожТожТожТожТожТожТожТожТґІњN\0N\0ФО№ожТожТожТожТожТожТожТожТожТожТожТожТожТожТожТожТожТожТожТожТожТожТожТожТожТожТожТожТожТожТожТожТожТожТожТожТожТожТожТожТожТожТожТожТожТожТожТожТожТожТожТожТожТожТожТожТожТожТУЛ№F4(F4(F4(F4(F4(F4(F4(F4(F4(F4(F4(F4(F4(F4(F4(F4(F4(F4(F4(F4(F4(F4(F4(F4(F4(F4(F4(F4(F4(F4(F4(і«›ожТожТожТожТожТожТожТожТожТожТожТожТожТожТожТожТожТожТожТожТожТожТожТожТожТожТожТожТожТожТожТожТожТожТожТожТожТожТожТожТожТожТожТожТожТожТожТожТожТожТожТожТожТожТожТожТожТожТожТожТожТожТожТожТожТґІњN\0N\0бЪЖожТожТожТожТожТожТожТожТожТожТожТожТожТожТожТожТожТожТожТожТожТожТожТожТожТожТожТожТожТожТожТожТожТожТожТожТожТожТожТожТожТожТожТожТожТожТожТожТожТожТожТожТожТожТожТожТожТожТожТF4(F4(F4(F4(F4(F4(F4(F4(F4(F4(F4(F4(F4(F4(F4(F4(F4(F4(F4(F4(F4(F4(F4(F4(F4(F4(F4(F4(F4(F4(F4(і«›ожТожТожТожТожТожТожТожТожТожТожТожТожТожТожТожТожТожТожТожТожТожТожТожТожТожТожТожТожТожТожТожТожТожТожТожТожТожТожТожТожТожТожТожТожТожТожТожТожТожТожТожТожТожТожТожТожТожТожТожТожТожТожТожТожТґІњN\0N\0ожТожТожТожТожТожТожТожТожТожТожТожТожТожТожТожТожТожТожТожТожТожТожТожТожТожТожТожТожТожТожТожТожТожТожТожТожТожТожТожТожТожТожТожТожТожТожТожТожТожТожТожТожТожТожТожТожТожТожТожТF4(F4(F4(F4(F4(F4(F4(F4(F4(F4(F4(F4(F4(F4(F4(F4(F4(F4(F4(F4(F4(F4(F4(F4(F4(F4(F4(F4(F4(F4(F4(УЛ№ожТожТожТожТожТожТожТожТожТожТожТожТожТожТожТожТожТожТожТожТожТожТожТожТожТожТожТожТожТожТожТожТожТожТожТожТожТожТожТожТожТожТожТожТожТожТожТожТожТожТожТожТожТожТожТожТожТожТожТожТожТожТожТожТожТґІњN\0N\0ожТожТожТожТожТожТожТожТожТожТожТожТожТожТожТожТожТожТожТожТожТожТожТожТожТожТожТожТожТожТожТожТожТожТожТожТожТожТожТожТожТожТожТожТожТожТожТожТожТожТожТожТожТожТожТожТожТожТожТожТF4(F4(F4(F4(F4(F4(F4(F4(F4(F4(F4(F4(F4(F4(F4(F4(F4(F4(F4(F4(F4(F4(F4(F4(F4(F4(F4(F4(F4(F4(F4(УЛ№ожТожТожТожТожТожТожТожТожТожТожТожТожТожТожТожТожТожТожТожТожТожТожТожТожТожТожТожТожТожТожТожТожТожТожТожТожТожТожТожТожТожТожТожТожТожТожТожТожТожТожТожТожТожТожТожТожТожТожТожТожТожТожТожТожТґІњN\0N\0ожТожТожТожТожТожТожТожТожТожТожТожТожТожТожТожТожТожТожТожТожТожТожТожТожТожТожТожТожТожТожТожТожТожТожТожТожТожТожТожТожТожТожТожТожТожТожТожТожТожТожТожТожТожТожТожТожТожТожТожТF4(F4(F4(F4(F4(F4(F4(F4(F4(F4(F4(F4(F4(F4(F4(F4(F4(F4(F4(F4(F4(F4(F4(F4(F4(F4(F4(F4(F4(F4(F4(бЩЖожТожТожТожТожТожТожТожТожТожТожТожТожТожТожТожТожТожТожТожТожТожТожТожТожТожТожТожТожТожТожТожТожТожТожТожТожТожТожТожТожТожТожТожТожТожТожТожТожТожТожТожТожТожТожТожТожТожТожТожТожТожТожТожТожТґІњN\0N\0ожТожТожТожТожТожТожТожТожТожТожТожТожТожТожТожТожТожТожТожТожТожТожТожТожТожТожТожТожТожТожТожТожТожТожТожТожТожТожТожТожТожТожТожТожТожТожТожТожТожТожТожТожТожТожТожТожТожТожТожТF4(F4(F4(F4(F4(F4(F4(F4(F4(F4(F4(F4(F4(F4(F4(F4(F4(F4(F4(F4(F4(F4(F4(F4(F4(F4(F4(F4(F4(F4(F4(ожТожТожТожТожТожТожТожТожТожТожТожТожТожТожТожТожТожТожТожТожТожТожТожТожТожТожТожТожТожТожТожТожТожТожТожТожТожТожТожТожТожТожТожТожТожТожТожТожТожТожТожТожТожТожТожТожТожТожТожТожТожТожТожТожТожТґІњN\0N\0ожТожТожТожТожТожТожТожТожТожТожТожТожТожТожТожТожТожТожТожТожТожТожТожТожТожТожТожТожТожТожТожТожТожТожТожТожТожТожТожТожТожТожТожТожТожТожТожТожТожТожТожТожТожТожТожТожТожТожТожТF4(F4(F4(F4(F4(F4(F4(F4(F4(F4(F4(F4(F4(F4(F4(F4(F4(F4(F4(F4(F4(F4(F4(F4(F4(F4(F4(F4(F4(F4(F4(ожТожТожТожТожТожТожТожТожТожТожТожТожТожТожТожТожТожТожТожТожТожТожТожТожТожТожТожТожТожТожТожТожТожТожТожТожТожТожТожТожТожТожТожТожТожТожТожТожТожТожТожТожТожТожТожТожТожТожТожТожТожТожТожТожТожТбЪЖЕА«ґІњожТожТожТожТожТожТожТожТожТожТожТожТожТожТожТожТожТожТожТожТожТожТожТожТожТожТожТожТожТожТожТожТожТожТожТожТожТожТожТожТожТожТожТожТожТожТожТожТожТожТожТожТожТожТожТожТожТожТожТожТF4(F4(F4(F4(F4(F4(F4(F4(F4(F4(F4(F4(F4(F4(F4(F4(F4(F4(F4(F4(F4(F4(F4(F4(F4(F4(F4(F4(F4(F4(ЉЃtожТожТожТожТожТожТожТожТожТожТожТожТожТожТожТожТожТожТожТожТожТожТожТожТожТожТожТожТожТожТожТожТожТожТожТожТожТожТожТожТожТожТожТожТожТожТожТожТожТожТожТожТожТожТожТожТожТожТожТожТожТожТожТожТожТожТожТожТожТожТожТожТожТожТожТожТожТожТожТожТожТожТожТожТожТожТожТожТожТожТожТожТожТожТожТожТожТожТожТожТожТожТожТожТожТожТожТожТожТожТожТожТожТожТожТожТожТожТожТожТожТожТожТожТожТожТожТожТожТЉЃtF4(F4(F4(F4(F4(F4(F4(F4(F4(F4(F4(F4(F4(F4(F4(F4(F4(F4(F4(F4(F4(F4(F4(F4(F4(F4(F4(F4(F4(ЉЃtожТожТожТожТожТожТожТожТожТожТожТожТожТожТожТожТожТожТожТожТожТожТожТожТожТожТожТожТожТожТожТожТожТожТожТожТожТожТожТожТожТожТожТожТожТожТожТожТожТожТожТожТожТожТожТожТожТожТожТожТожТожТожТожТожТожТожТожТожТожТожТожТожТожТожТожТожТожТожТожТожТожТожТожТожТожТожТожТожТожТожТожТожТожТожТожТожТожТожТожТожТожТожТожТожТожТожТожТожТожТожТожТожТожТожТожТожТожТожТожТожТожТожТожТожТожТожТожТожТЉЃtF4(F4(F4(F4(F4(F4(F4(F4(F4(F4(F4(F4(F4(F4(F4(F4(F4(F4(F4(F4(F4(F4(F4(F4(F4(F4(F4(F4(F4(ЄЎ’ожТожТожТожТожТожТожТожТожТожТожТожТожТожТожТожТожТожТожТожТожТожТожТожТожТожТожТожТожТожТожТожТожТожТожТожТожТожТожТожТожТожТожТожТожТожТожТожТожТожТожТожТожТожТожТожТожТожТожТожТожТожТожТожТожТожТожТожТожТожТожТожТожТожТожТожТожТожТожТожТожТожТожТожТожТожТожТожТожТожТожТожТожТожТожТожТожТожТожТожТожТожТожТожТожТожТожТожТожТожТожТожТожТожТожТожТожТожТожТожТожТожТожТожТожТожТожТожТожТЉЃtF4(F4(F4(F4(F4(F4(F4(F4(F4(F4(F4(F4(F4(F4(F4(F4(F4(F4(F4(F4(F4(F4(F4(F4(F4(F4(F4(F4(F4(і«›ожТожТожТожТожТожТожТожТожТожТожТожТожТожТожТожТожТожТожТожТожТожТожТожТожТожТожТожТожТожТожТожТожТожТожТожТожТожТожТожТожТожТожТожТожТожТожТожТожТожТожТожТожТожТожТожТожТожТожТожТожТожТожТожТожТожТожТожТожТожТожТожТожТожТожТожТожТожТожТожТожТожТожТожТожТожТожТожТожТожТожТожТожТожТожТожТожТожТожТожТожТожТожТожТожТожТожТожТожТожТожТожТожТожТожТожТожТожТожТожТожТожТожТожТожТожТожТожТожТЉЃtF4(F4(F4(F4(F4(F4(F4(F4(F4(F4(F4(F4(F4(F4(F4(F4(F4(F4(F4(F4(F4(F4(F4(F4(F4(F4(F4(F4(F4(јіЈожТожТожТожТожТожТожТожТожТожТожТожТожТожТожТожТожТожТожТожТожТожТожТожТожТожТожТожТожТожТожТожТожТожТожТожТожТожТожТожТожТожТожТожТожТожТожТожТожТожТожТожТожТожТожТожТожТожТожТожТожТожТожТожТожТожТожТожТожТожТожТожТожТожТожТожТожТожТожТожТожТожТожТожТожТожТожТожТожТожТожТожТожТожТожТожТожТожТожТожТожТожТожТожТожТожТожТожТожТожТожТожТожТожТожТожТожТожТожТожТожТожТожТожТожТожТожТожТожТЉЃtF4(F4(F4(F4(F4(F4(F4(F4(F4(F4(F4(F4(F4(F4(F4(F4(F4(F4(F4(F4(F4(F4(F4(F4(F4(F4(F4(F4(F4(УЛ№ожТожТожТожТожТожТожТожТожТожТожТожТожТожТожТожТожТожТожТожТожТожТожТожТожТожТожТожТожТожТожТожТожТожТожТожТожТожТожТожТожТожТожТожТожТожТожТожТожТожТожТожТожТожТожТожТожТожТожТожТожТожТожТожТожТожТожТожТожТожТожТожТожТожТожТожТожТожТожТожТожТожТожТожТожТожТожТожТожТожТожТожТожТожТожТожТожТожТожТожТожТожТожТожТожТожТожТожТожТожТожТожТожТожТожТожТожТожТожТожТожТожТожТожТожТожТожТожТожТЉЃtF4(F4(F4(F4(F4(F4(F4(F4(F4(F4(F4(F4(F4(F4(F4(F4(F4(F4(F4(F4(F4(F4(F4(F4(F4(F4(F4(F4(F4(УЛ№ожТожТожТожТожТожТожТожТожТожТожТожТожТожТожТожТожТожТожТожТожТожТожТожТожТожТожТожТожТожТожТожТожТожТожТожТожТожТожТожТожТожТожТожТожТожТожТожТожТожТожТожТожТожТожТожТожТожТожТожТожТожТожТожТожТожТожТожТожТожТожТожТожТожТожТожТожТожТожТожТожТожТожТожТожТожТожТожТожТожТожТожТожТожТожТожТожТожТожТожТожТожТожТожТожТожТожТожТожТожТожТожТожТожТожТожТожТожТожТожТожТожТожТожТожТожТожТожТожТ•ЌF4(F4(F4(F4(F4(F4(F4(F4(F4(F4(F4(F4(F4(F4(F4(F4(F4(F4(F4(F4(F4(F4(F4(F4(F4(F4(F4(F4(F4(иаМожТожТожТожТожТожТожТожТожТожТожТожТожТожТожТожТожТожТожТожТожТожТожТожТожТожТожТожТожТожТожТожТожТожТожТожТожТожТожТожТожТожТожТожТожТожТожТожТожТожТожТожТожТожТожТожТожТожТожТожТожТожТожТожТожТожТожТожТожТожТожТожТожТожТожТожТожТожТожТожТожТожТожТожТожТожТожТожТожТожТожТожТожТожТожТожТожТожТожТожТожТожТожТожТожТожТожТожТожТожТожТожТожТожТожТожТожТожТожТожТожТожТожТожТожТожТожТожТожТі«›F4(F4(F4(F4(F4(F4(F4(F4(F4(F4(F4(F4(F4(F4(F4(F4(F4(F4(F4(F4(F4(F4(F4(F4(F4(F4(F4(F4(F4(ожТожТожТожТожТожТожТожТожТожТожТожТожТожТожТожТожТожТожТожТожТожТожТожТожТожТожТожТожТожТожТожТожТожТожТ_\UЂ|rЂ|rЂ|r™”€®Ёљ®Ёљ®ЁљБєЄСК№аЩЖожТожТожТожТожТожТожТожТожТожТожТожТожТожТожТожТожТожТожТожТожТожТожТожТожТожТожТожТожТожТожТожТожТожТожТожТожТожТожТожТожТожТожТожТожТожТожТожТожТожТожТожТожТожТожТожТожТожТожТожТожТожТожТожТожТожТожТожТожТожТожТожТожТожТожТожТожТожТожТожТожТі«›F4(F4(F4(F4(F4(F4(F4(F4(F4(F4(F4(F4(F4(F4(F4(F4(F4(F4(F4(F4(F4(F4(F4(F4(F4(F4(F4(F4(]PEожТожТожТожТожТожТожТожТожТожТожТожТожТожТожТожТожТожТожТожТожТожТожТожТожТожТожТожТожТожТожТожТожТожТожТ®ЁљожТожТожТожТожТожТожТожТожТожТожТожТаЩЖСК№СК№СК№СК№ожТожТожТожТожТожТожТожТожТожТожТожТожТожТожТожТожТожТожТожТожТожТожТожТожТожТожТожТожТожТожТожТожТожТожТожТожТожТожТожТожТожТожТожТожТожТожТожТожТожТожТожТожТожТожТожТожТожТожТожТожТожТожТожТі«›F4(F4(F4(F4(F4(F4(F4(F4(F4(F4(F4(F4(F4(F4(F4(F4(F4(F4(F4(F4(F4(F4(F4(F4(F4(F4(F4(F4(ЉЃtожТожТожТожТожТожТожТожТожТожТожТожТожТожТожТожТожТожТожТожТожТожТожТожТожТожТожТожТожТожТожТожТожТожТожТ®ЁљожТожТожТожТожТожТожТожТожТожТожТожТСК№Ђ|rЂ|rЂ|rЂ|rБєЄожТожТожТожТожТожТожТожТожТожТожТожТожТожТожТожТожТожТожТожТожТожТожТожТожТожТожТожТожТожТожТожТожТожТожТожТожТожТожТожТожТожТожТожТожТожТожТожТожТожТожТожТожТожТожТі«›F4(F4(F4(F4(F4(F4(F4(F4(F4(F4(F4(F4(F4(F4(F4(F4(F4(F4(F4(F4(F4(F4(F4(F4(F4(F4(F4(F4(ЉЃtожТожТожТожТожТожТожТожТожТожТожТожТожТожТожТожТожТожТожТожТожТожТожТожТожТожТожТожТожТожТожТожТожТожТЩСї®ЁљожТожТожТожТожТожТожТожТожТожТожТожТСК№Ђ|rожТожТожТожТожТожТожТожТожТожТожТожТБєЄЂ|r™”€®Ёљ®Ёљ®ЁљБєЄСК№СК№СК№аЩЖожТожТожТожТожТожТожТожТожТожТожТожТожТожТожТожТожТожТожТожТожТожТожТожТожТожТожТожТожТожТожТожТі«›F4(F4(F4(F4(F4(F4(F4(F4(F4(F4(F4(F4(F4(F4(F4(F4(F4(F4(F4(F4(F4(F4(F4(F4(F4(F4(F4(F4(ЄЎ’ожТожТожТожТожТожТожТожТожТожТожТожТожТожТожТожТожТожТожТожТожТожТожТожТожТожТожТожТожТожТожТожТожТожТСК№®ЁљожТожТожТожТожТожТожТожТожТожТожТожТСК№Ђ|rожТожТожТожТожТожТожТожТожТожТожТожТ®ЁљСК№ожТожТожТожТожТожТожТожТожТожТожТожТожТожТожТожТожТожТожТожТожТожТожТожТожТожТожТожТожТі«›F4(F4(F4(F4(F4(F4(F4(F4(F4(F4(F4(F4(F4(F4(F4(F4(F4(F4(F4(F4(F4(F4(F4(F4(F4(F4(F4(F4(і«›ожТожТожТожТожТожТожТожТожТожТожТожТожТожТожТожТожТожТожТожТожТожТожТожТожТожТожТожТожТожТожТожТожТожТаЩЖ®Ёљ®Ёљ®ЁљЂ|rЂ|rЂ|rЂ|rGEAGEAЂ|rЂ|rЂ|rЋ‰}®Ёљ®Ёљ®ЁљёІўёІўЂ|rожТожТожТожТожТожТожТожТожТожТожТожТ®ЁљСК№ожТожТожТожТожТожТожТожТожТожТожТожТожТожТожТожТожТожТожТожТожТожТожТожТожТожТожТожТожТДј«F4(F4(F4(F4(F4(F4(F4(F4(F4(F4(F4(F4(F4(F4(F4(F4(F4(F4(F4(F4(F4(F4(F4(F4(F4(F4(F4(F4(Дј«ожТожТожТожТожТожТожТожТожТожТожТожТожТожТожТожТожТожТожТожТожТожТожТожТожТожТожТожТожТожТожТожТожТожТожТожТожТожТожТожТожТожТожТожТожТожТаЩЖСК№СК№СК№БєЄ®Ёљ®Ёљ®Ёљ¤џ‘Ђ|rЂ|rЂ|rЂ|r_\U®Ёљ®ЁљЙВІСК№СК№СК№аЩЖожТожТожТожТожТ®ЁљСК№ожТожТожТожТожТожТожТожТожТожТожТожТожТожТожТожТожТожТожТожТожТожТожТожТожТожТожТожТожТУЛ№F4(F4(F4(F4(F4(F4(F4(F4(F4(F4(F4(F4(F4(F4(F4(F4(F4(F4(F4(F4(F4(F4(F4(F4(F4(F4(F4(F4(УЛ№ожТожТожТожТожТожТожТожТожТожТожТожТожТожТожТожТожТожТожТожТожТожТожТожТожТожТожТожТожТожТожТожТожТожТожТожТожТожТожТожТожТожТожТожТожТожТожТожТожТожТожТожТожТожТожТожТожТожТожТожТожТожТожТСК№СК№СК№СК№ёІў®Ёљ®Ёљ®Ёљ™”€Ђ|rЂ|rЂ|r_\U_\UЂ|r_\UСК№ожТожТожТожТожТожТожТожТожТожТожТожТожТожТожТожТожТожТожТожТожТожТожТожТожТожТожТожТожТУЛ№F4(F4(F4(F4(F4(F4(F4(F4(F4(F4(F4(F4(F4(F4(F4(F4(F4(F4(F4(F4(F4(F4(F4(F4(F4(F4(F4(F4(УЛ№ожТожТожТожТожТожТожТожТожТожТожТожТожТожТожТожТожТожТожТожТожТожТожТожТожТожТожТожТожТожТожТожТожТожТожТожТожТожТожТожТожТожТожТожТожТожТожТожТожТожТожТожТожТожТожТожТожТожТожТожТожТожТожТожТожТожТожТожТожТожТожТожТожТожТожТожТожТожТожТзЯМСК№СК№СК№СК№®Ёљ®Ёљ®Ёљ®ЁљЂ|rЂ|rЂ|rЂ|rGEAСК№ожТожТожТожТожТожТожТожТожТожТожТожТожТожТожТожТожТожТожТожТожТожТожТожТожТожТожТожТожТУЛ№F4(F4(F4(F4(F4(F4(F4(F4(F4(F4(F4(F4(F4(F4(F4(F4(F4(F4(F4(F4(F4(F4(F4(F4(F4(F4(F4(F4(ожТожТожТожТожТожТожТожТожТожТожТожТожТЩСїЩСїожТожТожТожТожТожТожТожТожТожТожТожТожТожТожТожТожТожТожТожТожТожТожТожТожТожТожТожТожТожТожТожТожТожТожТожТожТожТожТожТожТожТожТожТожТожТожТожТожТожТожТожТожТожТожТожТожТожТожТожТожТожТожТожТожТожТожТожТожТожТожТожТожТожТожТожТожТожТожТожТожТожТаЩЖСК№СК№СК№зЯМожТожТожТожТожТожТожТожТожТожТожТожТожТожТожТожТожТожТожТожТожТожТожТожТожТожТожТожТожТУЛ№F4(F4(F4(F4(F4(F4(F4(F4(F4(F4(F4(F4(F4(F4(F4(F4(F4(F4(F4(F4(F4(F4(F4(F4(F4(F4(F4(F4(ожТожТожТожТожТожТожТожТожТожТзЯМ®ЁљGEA™”€зЯМожТожТожТожТожТожТожТожТожТожТожТожТожТожТожТожТожТожТожТожТожТожТожТожТожТожТожТожТожТожТожТожТожТожТожТожТожТожТожТожТожТожТожТожТожТожТожТожТожТожТожТожТожТожТожТожТожТожТожТожТожТожТожТожТожТожТожТожТожТожТожТожТожТожТожТожТожТожТожТожТожТожТожТожТожТожТожТожТожТожТожТожТожТожТожТожТожТожТожТожТожТожТожТожТожТожТожТожТожТожТожТожТожТУЛ№F4(F4(F4(F4(F4(F4(F4(F4(F4(F4(F4(F4(F4(F4(F4(F4(F4(F4(F4(F4(F4(F4(F4(F4(F4(F4(F4(ncXожТожТожТожТожТожТожТожТожТзЯМqmeGEAЩСїожТожТожТожТожТожТожТожТожТожТожТожТожТожТожТожТожТожТожТожТожТожТожТожТожТожТожТожТожТожТожТожТожТожТожТожТожТожТожТожТожТожТожТожТожТожТожТожТожТожТожТожТожТожТожТожТожТожТожТожТожТожТожТожТожТожТожТожТожТожТожТожТожТожТожТожТожТожТожТожТожТожТожТожТожТожТожТожТожТожТожТожТожТожТожТожТожТожТожТожТожТожТожТожТожТожТожТожТожТожТожТожТУЛ№F4(F4(F4(F4(F4(F4(F4(F4(F4(F4(F4(F4(F4(F4(F4(F4(F4(F4(F4(F4(F4(F4(F4(F4(F4(F4(F4(ЉЃtожТожТожТожТожТожТожТожТожТqmeqmeожТожТожТожТожТожТожТожТожТожТожТожТожТожТожТожТожТожТожТожТожТожТожТожТожТожТожТожТожТожТожТожТожТожТожТожТожТожТожТожТожТожТожТожТожТожТожТожТожТожТожТожТожТожТожТожТожТожТожТожТожТожТожТожТожТожТожТожТожТожТожТожТожТожТожТожТожТожТожТожТожТожТожТожТожТожТожТожТожТожТожТожТожТожТожТожТожТожТожТожТожТожТожТожТожТожТожТожТожТожТожТожТиаМF4(F4(F4(F4(F4(F4(F4(F4(F4(F4(F4(F4(F4(F4(F4(F4(F4(F4(F4(F4(F4(F4(F4(F4(F4(F4(F4(ЉЃtожТожТожТожТожТожТожТожТБєЄЙВІожТожТожТожТожТожТожТожТожТожТожТожТожТожТожТожТожТожТожТожТожТожТожТожТожТожТожТожТожТожТожТожТожТожТожТожТожТожТожТожТожТожТожТожТожТожТожТожТожТожТожТожТожТожТожТожТожТожТожТожТожТожТожТожТожТожТожТожТожТожТожТожТожТожТожТожТожТожТожТожТожТожТожТожТожТожТожТожТожТожТожТожТожТожТожТожТожТожТожТожТожТожТожТожТожТожТожТожТожТожТожТожТF4(F4(F4(F4(F4(F4(F4(F4(F4(F4(F4(F4(F4(F4(F4(F4(F4(F4(F4(F4(F4(F4(F4(F4(F4(F4(F4(і«›ожТожТожТожТожТожТожТожТЋ‰}®ЁљожТожТожТожТожТожТожТожТожТожТожТожТожТожТожТожТожТожТожТожТожТожТожТожТожТожТожТожТожТожТожТожТожТожТожТожТожТожТожТожТожТожТожТожТожТожТожТожТожТожТожТожТожТожТожТожТожТожТожТожТожТожТожТожТожТожТожТожТожТожТожТожТожТожТожТожТожТожТожТожТожТожТожТожТожТожТожТожТожТожТожТожТожТожТожТожТожТожТожТожТожТожТожТожТожТожТожТожТожТожТожТожТF4(F4(F4(F4(F4(F4(F4(F4(F4(F4(F4(F4(F4(F4(F4(F4(F4(F4(F4(F4(F4(F4(F4(F4(F4(F4(F4(і«›ожТожТожТожТожТожТожТожТЂ|r®ЁљожТожТожТожТожТожТожТожТожТожТожТожТожТожТожТожТожТожТожТожТожТожТожТожТожТожТожТожТожТожТожТожТожТожТожТожТожТожТожТожТожТожТожТожТожТожТожТожТожТожТожТожТожТожТожТожТожТожТожТожТожТожТожТожТожТожТожТожТожТожТожТожТожТожТожТожТожТожТожТожТожТожТожТожТожТожТожТожТожТожТожТожТожТожТожТожТожТожТзЯМСК№аЩЖожТожТожТожТожТожТожТожТожТожТожТF4(F4(F4(F4(F4(F4(F4(F4(F4(F4(F4(F4(F4(F4(F4(F4(F4(F4(F4(F4(F4(F4(F4(F4(F4(F4(F4(Дј«ожТожТожТожТожТожТожТожТЂ|r®ЁљожТожТожТожТожТожТожТожТожТожТожТожТожТожТожТожТожТожТожТожТожТожТожТожТожТожТожТожТожТожТожТожТожТожТожТожТожТожТожТожТожТожТожТожТожТожТожТожТожТожТожТожТожТожТожТожТожТожТожТожТожТожТожТожТожТожТожТожТожТожТожТожТожТожТожТожТожТожТожТожТожТожТожТожТожТожТожТожТожТожТожТожТожТожТожТожТзЯМЋ‰}_\UСК№ожТожТожТожТожТожТожТожТожТF4(F4(F4(F4(F4(F4(F4(F4(F4(F4(F4(F4(F4(F4(F4(F4(F4(F4(F4(F4(F4(F4(F4(F4(F4(F4(F4(УЛ№ожТожТожТожТожТожТожТожТ¤џ‘ЩСїожТожТожТожТожТожТожТожТожТожТожТожТожТожТожТожТожТожТожТожТожТожТожТожТожТожТожТожТожТожТожТожТожТожТожТожТожТожТожТожТожТожТожТожТожТожТожТожТожТожТожТожТожТожТожТожТожТожТожТожТожТожТожТожТожТожТожТожТожТожТожТожТожТожТожТожТожТожТожТожТожТожТожТожТожТожТожТожТожТожТожТожТожТожТожТзЯМqmeБєЄожТожТожТожТожТожТожТожТF4(F4(F4(F4(F4(F4(F4(F4(F4(F4(F4(F4(F4(F4(F4(F4(F4(F4(F4(F4(F4(F4(F4(F4(F4(F4(F4(ЪТАожТожТожТожТожТожТожТожТаЩЖЂ|rожТожТожТожТожТожТожТожТожТожТожТожТожТожТожТожТожТожТожТожТожТожТожТожТожТожТожТожТожТожТожТожТожТожТожТожТожТожТожТожТожТожТожТожТожТожТожТожТожТожТожТожТожТожТожТожТожТожТожТожТожТожТожТожТожТожТожТожТожТожТожТожТожТожТожТожТожТожТожТожТожТожТожТожТожТожТожТожТожТожТожТожТожТожТожТожТ®ЁљGEAаЩЖожТожТожТожТожТожТожТF4(F4(F4(F4(F4(F4(F4(F4(F4(F4(F4(F4(F4(F4(F4(F4(F4(F4(F4(F4(F4(F4(F4(F4(F4(F4(F4(ожТожТожТожТожТожТожТожТожТожТБєЄqmeзЯМожТожТожТожТожТожТожТожТожТожТожТожТожТожТожТожТожТожТожТожТожТожТожТожТожТожТожТожТожТожТожТожТожТожТожТожТожТожТожТожТожТожТожТожТожТожТожТожТожТожТожТожТожТожТожТожТожТожТожТожТожТожТожТожТожТожТожТожТожТожТожТожТожТожТожТожТожТожТожТожТожТожТожТожТожТожТожТожТожТожТожТожТожТожТожТожТqme¤џ‘ожТожТожТожТожТожТожТЉЃtF4(F4(F4(F4(F4(F4(F4(F4(F4(F4(F4(F4(F4(F4(F4(F4(F4(F4(F4(F4(F4(F4(F4(F4(F4(F4(ожТожТожТожТожТожТожТожТожТожТожТЙВІ_\U™”€зЯМожТожТожТожТожТожТожТожТожТожТожТожТожТожТожТожТожТожТожТожТожТожТожТожТожТожТожТожТожТожТожТожТожТожТожТожТожТожТожТожТожТожТожТожТожТожТожТожТожТожТожТожТожТожТожТожТожТожТожТожТожТожТожТожТожТожТожТожТожТожТожТожТожТожТожТожТожТожТожТожТожТожТожТожТожТожТожТожТожТожТожТожТожТожТожТожТожТqmeожТожТожТожТожТожТожТЉЃtF4(F4(F4(F4(F4(F4(F4(F4(F4(F4(F4(F4(F4(F4(F4(F4(F4(F4(F4(F4(F4(F4(F4(F4(F4(}sgожТожТожТожТожТожТожТожТожТожТожТожТожТСК№СК№СК№зЯМожТожТожТожТожТожТожТожТожТожТожТожТожТожТожТожТожТожТожТожТожТожТожТожТожТожТожТожТожТожТожТожТожТожТожТожТожТожТожТожТожТожТожТожТожТожТожТожТожТожТожТожТожТожТожТожТожТожТожТожТожТожТожТожТожТожТожТожТожТожТожТожТожТожТожТожТожТожТожТожТожТожТожТожТожТожТожТожТожТожТожТожТожТожТожТожТожТожТожТGEAожТожТожТожТожТожТожТЉЃtF4(F4(F4(F4(F4(F4(F4(F4(F4(F4(F4(F4(F4(F4(F4(F4(F4(F4(F4(F4(F4(F4(F4(F4(F4(ЉЃtожТожТожТожТожТожТожТожТожТожТожТожТожТожТожТожТожТожТожТожТожТожТожТожТожТожТожТожТожТожТожТожТожТожТожТожТожТожТожТожТожТожТожТожТожТожТожТожТожТожТожТожТожТожТожТожТожТожТожТожТожТожТожТожТожТожТожТожТожТожТожТожТожТожТожТожТожТожТожТожТожТожТожТожТожТожТожТожТожТожТожТожТожТожТожТожТожТожТожТожТожТожТожТожТожТожТожТожТожТожТожТожТожТожТожТожТЋ‰}qmeожТожТожТожТожТожТожТЉЃtF4(F4(F4(F4(F4(F4(F4(F4(F4(F4(F4(F4(F4(F4(F4(F4(F4(F4(F4(F4(F4(F4(F4(F4(F4(•ЌожТожТожТожТожТожТожТожТожТожТожТожТожТожТожТожТожТожТожТожТожТожТожТожТожТожТожТожТожТожТожТожТожТожТожТожТожТожТожТожТожТожТожТожТожТожТожТожТожТожТожТожТожТожТожТожТожТожТожТожТожТожТожТожТожТожТожТожТожТожТожТожТожТожТожТожТожТожТожТожТожТожТожТожТожТожТожТожТожТожТожТожТожТожТожТожТожТожТожТожТожТожТожТожТожТожТожТожТожТожТожТожТожТожТожТожТСК№¤џ‘ожТожТожТожТожТожТожТЉЃtF4(F4(F4(F4(F4(F4(F4(F4(F4(F4(F4(F4(F4(F4(F4(F4(F4(F4(F4(F4(F4(F4(F4(F4(F4(і«›ожТожТожТожТожТожТожТожТожТожТожТожТожТожТожТожТожТожТожТожТожТожТожТожТожТожТожТожТожТожТожТожТожТожТожТожТожТожТожТожТожТожТожТожТожТожТожТожТожТожТожТожТожТожТожТожТожТожТожТожТожТожТожТожТожТожТожТожТожТожТожТожТожТожТожТожТожТожТожТожТожТожТожТожТожТожТожТожТожТожТожТожТожТожТожТожТожТожТожТожТожТожТожТожТожТожТожТожТожТожТожТожТожТожТожТожТожТ™”€GEAаЩЖожТожТожТожТожТожТожТЉЃtF4(F4(F4(F4(F4(F4(F4(F4(F4(F4(F4(F4(F4(F4(F4(F4(F4(F4(F4(F4(F4(F4(F4(F4(F4(і«›ожТожТожТожТожТожТожТожТожТожТожТожТожТожТожТожТожТожТожТожТожТожТожТожТожТожТожТожТожТожТожТожТожТожТожТожТожТожТожТожТожТожТожТожТожТожТожТожТожТожТожТожТожТожТожТожТожТожТожТожТожТожТожТожТожТожТожТожТожТожТожТожТожТожТожТожТожТожТожТожТожТожТожТожТожТожТожТожТожТожТожТожТожТожТожТожТожТожТожТожТожТожТожТожТожТожТожТожТожТожТожТожТожТожТожТожТожТожТ¤џ‘GEAЩСїожТожТожТожТожТожТожТожТ•ЌF4(F4(F4(F4(F4(F4(F4(F4(F4(F4(F4(F4(F4(F4(F4(F4(F4(F4(F4(F4(F4(F4(F4(F4(F4(МГІожТожТожТожТожТожТожТожТожТожТожТожТожТожТожТожТожТожТожТожТожТожТожТожТожТожТожТожТожТожТожТожТожТожТожТожТожТожТожТожТожТожТожТожТожТожТожТожТожТожТожТожТожТожТожТожТожТожТожТожТожТожТожТожТожТожТожТожТожТожТожТожТожТожТожТожТожТожТожТожТожТожТожТожТожТожТожТожТожТожТожТожТожТожТожТожТожТожТожТожТожТожТожТожТожТожТожТожТожТожТожТожТожТожТожТожТожТожТожТаЩЖ®Ёљ®ЁљБєЄзЯМожТожТожТожТожТожТожТожТожТі«›F4(F4(F4(F4(F4(F4(F4(F4(F4(F4(F4(F4(F4(F4(F4(F4(F4(F4(F4(F4(F4(F4(F4(F4(F4(УЛ№ожТожТожТожТожТожТожТожТожТожТожТожТожТожТожТожТожТожТожТожТожТожТожТожТожТожТожТожТожТожТожТожТожТожТожТожТожТожТожТожТожТожТожТожТожТожТожТожТожТожТожТожТожТожТожТожТожТожТожТожТожТожТожТожТожТожТожТожТожТожТожТожТожТожТожТожТожТожТожТожТожТожТожТожТожТожТожТожТожТожТожТожТожТожТожТожТожТожТожТожТожТожТожТожТожТожТожТожТожТожТожТожТожТожТожТожТожТожТожТожТожТожТожТожТожТожТожТожТожТожТожТожТожТі«›F4(F4(F4(F4(F4(F4(F4(F4(F4(F4(F4(F4(F4(F4(F4(F4(F4(F4(F4(F4(F4(F4(F4(F4(F4(ЪТАожТожТожТожТожТожТожТожТожТожТожТожТожТожТожТожТожТожТожТожТожТожТожТожТожТожТожТожТожТожТожТожТожТожТожТожТожТожТожТожТожТожТожТожТожТожТожТожТожТожТожТожТожТожТожТожТожТожТожТожТожТожТожТожТожТожТожТожТожТожТожТожТожТожТожТожТожТожТожТожТожТожТожТожТожТожТожТожТожТожТожТожТожТожТожТожТожТожТожТожТожТожТожТожТожТожТожТожТожТожТожТожТожТожТожТожТожТожТожТожТожТожТожТожТожТожТожТожТожТожТожТожТожТі«›F4(F4(F4(F4(F4(F4(F4(F4(F4(F4(F4(F4(F4(F4(F4(F4(F4(F4(F4(F4(F4(F4(F4(F4(F4(і«›јіЈУЛ№УЛ№УЛ№УЛ№УЛ№бЩЖожТожТожТожТожТожТожТожТожТожТожТожТожТожТожТожТожТожТожТожТожТожТожТожТожТожТожТожТожТожТожТожТожТожТожТожТожТожТожТожТожТожТожТожТожТожТожТожТожТожТожТожТожТожТожТожТожТожТожТожТожТожТожТожТожТожТожТожТожТожТожТожТожТожТожТожТожТожТожТожТожТожТожТожТожТожТожТожТожТожТожТожТожТожТожТожТожТожТожТожТожТожТожТожТожТожТожТожТожТожТожТожТожТожТожТожТожТожТожТожТожТожТожТожТожТожТі«›F4(F4(F4(F4(F4(F4(F4(F4(F4(F4(F4(F4(F4(F4(F4(F4(F4(F4(F4(F4(F4(F4(F4(F4(F4(F4(F4(F4(F4(F4(F4(F4(F4(F4(F4(F4(F4(F4(ncXЉЃtЉЃtЉЃtЉЃtЉЃtЄЎ’і«›і«›і«›і«›і«›МГІУЛ№УЛ№УЛ№УЛ№УЛ№ожТожТожТожТожТожТожТожТожТожТожТожТожТожТожТожТожТожТожТожТожТожТожТожТожТожТожТожТожТожТожТожТожТожТожТожТожТожТожТожТожТожТожТожТожТожТожТожТожТожТожТожТожТожТожТожТожТожТожТожТожТожТожТожТожТожТожТожТожТожТожТожТожТожТожТожТожТожТожТожТожТожТожТожТожТожТожТожТожТожТожТожТожТожТожТожТожТожТожТожТожТожТожТі«›F4(F4(F4(F4(F4(F4(F4(F4(F4(F4(F4(F4(F4(F4(F4(F4(F4(F4(F4(F4(F4(F4(F4(F4(F4(F4(F4(F4(F4(F4(F4(F4(F4(F4(F4(F4(F4(F4(F4(F4(F4(F4(F4(F4(F4(F4(F4(F4(F4(F4(F4(F4(F4(F4(F4(F4(F4(F4(F4(F4(F4(]PEЉЃtЉЃtЉЃtЉЃtЉЃt•Ќі«›і«›і«›і«›і«›Дј«УЛ№УЛ№УЛ№УЛ№УЛ№иаМожТожТожТожТожТожТожТожТожТожТожТожТожТожТожТожТожТожТожТожТожТожТожТожТожТожТожТожТожТожТожТожТожТожТожТожТожТожТожТожТожТожТожТожТожТожТожТожТожТожТожТожТожТожТожТожТожТожТожТожТожТожТожТожТожТожТожТожТожТожТожТожТожТожТожТожТожТожТожТі«›F4(F4(F4(F4(F4(F4(F4(F4(F4(F4(F4(F4(F4(F4(F4(F4(F4(F4(F4(F4(F4(F4(F4(F4(F4(F4(F4(F4(F4(F4(F4(F4(F4(F4(F4(F4(F4(F4(F4(F4(F4(F4(F4(F4(F4(F4(F4(F4(F4(F4(F4(F4(F4(F4(F4(F4(F4(F4(F4(F4(F4(F4(F4(F4(F4(F4(F4(F4(F4(F4(F4(F4(F4(F4(F4(F4(F4(F4(F4(F4(F4(F4(F4(F4(F4(}sgЉЃtЉЃtЉЃtЉЃtЉЃtі«›і«›і«›і«›і«›јіЈУЛ№УЛ№УЛ№УЛ№УЛ№ЪТАожТожТожТожТожТожТожТожТожТожТожТожТожТожТожТожТожТожТожТожТожТожТожТожТожТожТожТожТожТожТожТожТожТожТожТожТожТожТожТожТожТожТожТожТожТожТожТожТожТожТожТожТожТожТожТожТДј«F4(F4(F4(F4(F4(F4(F4(F4(F4(F4(F4(F4(F4(F4(F4(F4(F4(F4(F4(F4(F4(F4(F4(F4(F4(F4(F4(F4(F4(F4(F4(F4(F4(F4(F4(F4(F4(F4(F4(F4(F4(F4(F4(F4(F4(F4(F4(F4(F4(F4(F4(F4(F4(F4(F4(F4(F4(F4(F4(F4(F4(F4(F4(F4(F4(F4(F4(F4(F4(F4(F4(F4(F4(F4(F4(F4(F4(F4(F4(F4(F4(F4(F4(F4(F4(F4(F4(F4(F4(F4(F4(F4(F4(F4(F4(F4(F4(F4(F4(F4(F4(F4(F4(F4(F4(F4(F4(F4(ncXЉЃtЉЃtЉЃtЉЃtЉЃtЄЎ’і«›і«›і«›і«›і«›МГІУЛ№УЛ№УЛ№УЛ№УЛ№ожТожТожТожТожТожТожТожТожТожТожТожТожТожТожТожТожТожТожТожТожТожТожТожТожТожТожТожТожТожТожТожТожТУЛ№F4(F4(F4(F4(F4(F4(F4(F4(F4(F4(F4(F4(F4(F4(F4(F4(F4(F4(F4(F4(F4(F4(F4(F4(F4(F4(F4(F4(F4(F4(F4(F4(F4(F4(F4(F4(F4(F4(F4(F4(F4(F4(F4(F4(F4(F4(F4(F4(F4(F4(F4(F4(F4(F4(F4(F4(F4(F4(F4(F4(F4(F4(F4(F4(F4(F4(F4(F4(F4(F4(F4(F4(F4(F4(F4(F4(F4(F4(F4(F4(F4(F4(F4(F4(F4(F4(F4(F4(F4(F4(F4(F4(F4(F4(F4(F4(F4(F4(F4(F4(F4(F4(F4(F4(F4(F4(F4(F4(F4(F4(F4(F4(F4(F4(F4(F4(F4(F4(F4(F4(F4(F4(F4(F4(F4(F4(F4(F4(F4(F4(F4(]PEЉЃtЉЃtЉЃtЉЃtЉЃt•Ќі«›і«›і«›і«›і«›Дј«УЛ№УЛ№УЛ№УЛ№УЛ№иаМожТожТожТожТожТожТожТожТожТУЛ№F4(F4(F4(F4(F4(F4(F4(F4(F4(F4(F4(F4(F4(F4(F4(F4(F4(F4(F4(F4(F4(F4(F4(F4(F4(F4(F4(F4(F4(F4(F4(F4(F4(F4(F4(F4(F4(F4(F4(F4(F4(F4(F4(F4(F4(F4(F4(F4(F4(F4(F4(F4(F4(F4(F4(F4(F4(F4(F4(F4(F4(F4(F4(F4(F4(F4(F4(F4(F4(F4(F4(F4(F4(F4(F4(F4(F4(F4(F4(F4(F4(F4(F4(F4(F4(F4(F4(F4(F4(F4(F4(F4(F4(F4(F4(F4(F4(F4(F4(F4(F4(F4(F4(F4(F4(F4(F4(F4(F4(F4(F4(F4(F4(F4(F4(F4(F4(F4(F4(F4(F4(F4(F4(F4(F4(F4(F4(F4(F4(F4(F4(F4(F4(F4(F4(F4(F4(F4(F4(F4(F4(F4(F4(F4(F4(F4(F4(F4(F4(F4(F4(F4(F4(F4(F4(}sgЉЃtЉЃtЉЃt}sgF4(F4(F4(F4(F4(F4(F4(F4(F4(F4(F4(F4(F4(F4(F4(F4(F4(F4(F4(F4(F4(F4(F4(F4(F4(F4(F4(F4(F4(F4(F4(F4(F4(F4(F4(F4(F4(F4(F4(F4(F4(F4(F4(F4(F4(F4(F4(F4(F4(F4(F4(F4(F4(F4(F4(F4(F4(F4(F4(F4(F4(F4(F4(F4(F4(F4(F4(F4(F4(F4(F4(F4(F4(F4(F4(F4(F4(F4(F4(F4(F4(F4(F4(F4(F4(F4(F4(F4(F4(F4(F4(F4(F4(F4(F4(F4(F4(F4(F4(F4(F4(F4(F4(F4(F4(F4(F4(F4(F4(F4(F4(F4(F4(F4(F4(F4(F4(F4(F4(F4(F4(F4(F4(F4(F4(F4(F4(F4(F4(F4(F4(F4(F4(F4(F4(F4(F4(F4(F4(F4(F4(F4(F4(F4(F4(F4(F4(F4(F4(F4(F4(F4(F4(F4(F4(F4(F4(F4(F4(F4(F4(F4(F4(F4(F4(F4(F4(F4(F4(F4(F4(F4(F4(F4(F4(F4(F4(F4(F4(F4(F4(F4(F4(F4(F4(F4(F4(F4(F4(F4(F4(F4(F4(F4(F4(F4(F4(F4(F4(F4(F4(F4(F4(F4(F4(F4(F4(F4(F4(F4(F4(F4(F4(F4(F4(F4(F4(F4(F4(F4(F4(F4(F4(F4(F4(F4(F4(F4(F4(F4(F4(F4(F4(F4(F4(F4(F4(F4(F4(F4(F4(F4(F4(F4(F4(F4(F4(F4(F4(F4(F4(F4(F4(F4(F4(F4(F4(F4(F4(F4(F4(F4(F4(F4(F4(F4(F4(F4(F4(F4(F4(F4(F4(F4(F4(F4(F4(F4(F4(F4(F4(F4(F4(F4(F4(F4(F4(F4(F4(F4(F4(F4(F4(F4(F4(F4(F4(F4(F4(F4(F4(F4(F4(F4(F4(F4(F4(F4(F4(F4(F4(F4(F4(F4(F4(F4(F4(F4(F4(F4(F4(F4(F4(F4(F4(F4(F4(F4(F4(F4(F4(F4(F4(F4(F4(F4(F4(F4(F4(F4(F4(F4(F4(F4(F4(F4(F4(F4(F4(F4(F4(F4(F4(F4(F4(F4(F4(F4(F4(F4(F4(F4(F4(F4(F4(F4(F4(F4(F4(F4(F4(F4(F4(F4(F4(F4(F4(F4(F4(F4(F4(F4(F4(F4(F4(F4(F4(F4(F4(F4(F4(F4(F4(F4(F4(F4(F4(F4(F4(F4(F4(F4(F4(F4(F4(F4(F4(F4(F4(F4(F4(F4(F4(F4(F4(F4(F4(F4(F4(F4(F4(F4(F4(F4(F4(F4(F4(F4(F4(F4(F4(F4(F4(F4(F4(F4(F4(F4(F4(F4(F4(F4(F4(F4(F4(F4(F4(F4(F4(F4(F4(F4(F4(F4(F4(F4(F4(F4(F4(F4(F4(F4(F4(F4(F4(F4(F4(F4(F4(F4(F4(F4(F4(F4(F4(F4(F4(F4(F4(F4(F4(F4(F4(F4(F4(F4(F4(F4(F4(F4(F4(F4(F4(F4(F4(F4(F4(F4(F4(F4(F4(F4(F4(F4(F4(F4(F4(F4(F4(F4(F4(F4(F4(F4(F4(F4(F4(F4(F4(F4(F4(F4(F4(F4(F4(F4(F4(F4(F4(F4(F4(F4(F4(F4(F4(F4(F4(F4(F4(F4(F4(F4(F4(F4(F4(F4(F4(F4(F4(F4(F4(F4(F4(F4(F4(F4(F4(F4(F4(F4(F4(F4(F4(F4(F4(F4(F4(F4(F4(F4(F4(F4(F4(F4(F4(F4(F4(F4(F4(F4(F4(F4(F4(F4(F4(F4(F4(F4(F4(F4(F4(F4(F4(F4(F4(F4(F4(F4(F4(F4(F4(F4(F4(F4(F4(F4(F4(F4(F4(F4(F4(F4(F4(F4(F4(F4(F4(F4(F4(F4(F4(F4(F4(F4(F4(F4(F4(F4(F4(F4(F4(F4(F4(F4(F4(F4(F4(F4(F4(F4(F4(F4(F4(F4(F4(F4(F4(F4(F4(F4(F4(F4(F4(F4(F4(F4(F4(F4(F4(F4(F4(F4(F4(F4(F4(F4(F4(F4(F4(F4(F4(F4(F4(F4(F4(F4(F4(F4(F4(F4(F4(F4(F4(F4(F4(F4(F4(F4(F4(F4(F4(F4(F4(F4(F4(F4(F4(F4(F4(F4(F4(F4(F4(F4(F4(F4(F4(F4(F4(F4(F4(F4(F4(F4(F4(F4(F4(F4(F4(F4(F4(F4(F4(F4(F4(F4(F4(F4(F4(F4(F4(F4(F4(F4(F4(F4(F4(F4(F4(F4(F4(F4(F4(F4(F4(F4(F4(F4(F4(F4(F4(F4(F4(F4(F4(F4(F4(F4(F4(F4(F4(F4(F4(F4(F4(F4(F4(F4(F4(F4(F4(F4(F4(F4(F4(F4(F4(F4(F4(F4(F4(F4(F4(F4(F4(F4(F4(F4(F4(F4(F4(F4(F4(F4(F4(F4(F4(F4(F4(F4(F4(F4(F4(F4(F4(F4(F4(F4(F4(F4(F4(F4(F4(F4(F4(F4(F4(F4(F4(F4(F4(F4(F4(F4(F4(F4(F4(F4(F4(F4(F4(F4(F4(F4(F4(F4(F4(F4(F4(F4(F4(F4(F4(F4(F4(F4(F4(F4(F4(F4(F4(F4(F4(F4(F4(F4(F4(F4(F4(F4(F4(F4(F4(F4(F4(F4(F4(F4(F4(F4(F4(F4(F4(F4(F4(F4(F4(F4(F4(F4(F4(F4(F4(F4(F4(F4(F4(F4(F4(F4(F4(F4(F4(F4(F4(F4(F4(F4(F4(F4(F4(F4(F4(F4(F4(F4(F4(F4(F4(F4(F4(F4(F4(F4(F4(F4(F4(F4(F4(F4(F4(F4(F4(F4(F4(F4(F4(F4(F4(F4(F4(F4(F4(F4(F4(F4(F4(F4(F4(F4(F4(F4(F4(F4(F4(F4(F4(F4(F4(F4(F4(F4(F4(F4(F4(F4(F4(F4(F4(F4(F4(F4(F4(F4(F4(F4(F4(F4(F4(F4(F4(F4(F4(F4(F4(F4(F4(F4(F4(F4(F4(F4(F4(F4(F4(F4(F4(F4(F4(F4(F4(F4(F4(F4(F4(F4(F4(F4(F4(F4(F4(F4(F4(F4(F4(F4(F4(F4(F4(F4(F4(F4(F4(F4(F4(F4(F4(F4(F4(F4(F4(F4(F4(F4(F4(F4(F4(F4(F4(F4(F4(F4(F4(F4(F4(F4(F4(F4(F4(F4(F4(F4(F4(F4(F4(F4(F4(F4(F4(F4(F4(F4(F4(F4(F4(F4(F4(F4(F4(F4(F4(F4(F4(F4(F4(F4(F4(F4(F4(F4(F4(F4(F4(F4(F4(F4(F4(F4(F4(F4(F4(F4(F4(F4(F4(F4(F4(F4(F4(F4(F4(F4(F4(F4(F4(F4(F4(F4(F4(F4(F4(F4(F4(F4(F4(F4(F4(F4(F4(F4(F4(F4(F4(F4(F4(F4(F4(F4(F4(F4(F4(F4(F4(F4(F4(F4(F4(F4(F4(F4(F4(F4(F4(F4(F4(F4(F4(F4(F4(F4(F4(F4(F4(F4(F4(F4(F4(F4(F4(F4(F4(F4(F4(F4(F4(F4(F4(F4(F4(F4(F4(F4(F4(F4(F4(F4(F4(F4(F4(F4(F4(F4(F4(F4(F4(F4(F4(F4(F4(F4(F4(F4(F4(F4(F4(F4(F4(F4(F4(F4(F4(F4(F4(F4(F4(F4(F4(F4(F4(F4(F4(F4(F4(F4(F4(F4(F4(F4(F4(F4(F4(F4(F4(F4(F4(F4(F4(F4(F4(F4(F4(F4(F4(F4(F4(F4(F4(F4(F4(F4(F4(F4(F4(F4(F4(F4(F4(F4(F4(F4(F4(F4(F4(F4(F4(F4(F4(F4(F4(F4(F4(F4(F4(F4(F4(F4(F4(F4(F4(F4(F4(F4(F4(F4(F4(F4(F4(F4(F4(F4(F4(F4(F4(F4(F4(F4(F4(F4(F4(F4(F4(F4(F4(F4(F4(F4(F4(F4(F4(F4(F4(F4(F4(F4(F4(F4(F4(F4(F4(F4(F4(F4(F4(F4(F4(F4(F4(F4(F4(F4(F4(F4(F4(F4(F4(F4(F4(F4(F4(F4(F4(F4(F4(F4(F4(F4(F4(F4(F4(F4(F4(F4(F4(F4(F4(F4(F4(F4(F4(F4(F4(F4(F4(F4(F4(F4(F4(F4(F4(F4(F4(F4(F4(F4(F4(F4(F4(F4(F4(F4(F4(F4(F4(F4(F4(F4(F4(F4(F4(F4(F4(F4(F4(F4(F4(F4(F4(F4(F4(F4(F4(F4(F4(F4(F4(F4(F4(F4(F4(F4(F4(F4(F4(F4(F4(F4(F4(F4(F4(F4(F4(F4(F4(F4(F4(F4(F4(F4(F4(F4(F4(F4(F4(F4(F4(F4(F4(F4(F4(F4(F4(F4(F4(F4(F4(F4(F4(F4(F4(F4(F4(F4(F4(F4(F4(F4(F4(F4(F4(F4(F4(F4(F4(F4(F4(F4(F4(F4(F4(F4(F4(F4(F4(F4(F4(F4(F4(F4(F4(F4(F4(F4(F4(F4(F4(F4(F4(F4(F4(F4(F4(F4(F4(F4(F4(F4(F4(F4(F4(F4(F4(F4(F4(F4(F4(F4(F4(F4(F4(F4(F4(F4(F4(F4(F4(F4(F4(F4(F4(F4(F4(F4(F4(F4(F4(F4(F4(F4(F4(F4(F4(F4(F4(F4(F4(F4(F4(F4(F4(F4(F4(F4(F4(F4(F4(F4(F4(F4(F4(F4(F4(F4(F4(F4(F4(F4(F4(F4(F4(F4(F4(F4(F4(F4(F4(F4(F4(F4(F4(F4(F4(F4(F4(F4(F4(F4(F4(F4(F4(F4(F4(F4(F4(F4(F4(F4(F4(F4(F4(F4(F4(F4(F4(F4(F4(F4(F4(F4(F4(F4(F4(F4(F4(F4(F4(F4(F4(F4(F4(F4(F4(F4(F4(F4(F4(F4(F4(F4(F4(F4(F4(F4(F4(F4(F4(F4(F4(F4(F4(F4(F4(F4(F4(F4(F4(F4(F4(F4(F4(F4(F4(F4(F4(F4(F4(F4(F4(F4(F4(F4(F4(F4(F4(F4(F4(F4(F4(F4(F4(F4(F4(F4(F4(F4(F4(F4(F4(F4(F4(F4(F4(F4(F4(F4(F4(F4(F4(F4(F4(F4(F4(F4(F4(F4(F4(F4(F4(F4(F4(F4(F4(F4(F4(F4(F4(F4(F4(F4(F4(F4(F4(F4(F4(F4(F4(F4(F4(F4(F4(F4(F4(F4(F4(F4(F4(F4(F4(F4(F4(F4(F4(F4(F4(F4(F4(F4(F4(F4(F4(F4(F4(F4(F4(F4(F4(F4(F4(F4(F4(F4(F4(F4(F4(F4(F4(F4(F4(F4(F4(F4(F4(F4(F4(F4(F4(F4(F4(F4(F4(F4(F4(F4(F4(F4(F4(F4(F4(F4(F4(F4(F4(F4(F4(F4(F4(F4(F4(F4(F4(F4(F4(F4(F4(F4(F4(F4(F4(F4(F4(F4(F4(F4(F4(F4(F4(F4(F4(F4(F4(F4(F4(F4(F4(F4(F4(F4(F4(F4(F4(F4(F4(F4(F4(F4(F4(F4(F4(F4(F4(F4(F4(F4(F4(F4(F4(F4(F4(F4(F4(F4(F4(F4(F4(F4(F4(F4(F4(F4(F4(F4(F4(F4(F4(F4(F4(F4(F4(F4(F4(F4(F4(F4(F4(F4(F4(F4(F4(F4(F4(F4(F4(F4(F4(F4(F4(F4(F4(F4(F4(F4(F4(F4(F4(F4(F4(F4(F4(F4(F4(F4(F4(F4(F4(F4(F4(F4(F4(F4(F4(F4(F4(F4(F4(F4(F4(F4(F4(F4(F4(F4(F4(F4(F4(F4(F4(F4(F4(F4(F4(F4(F4(F4(F4(F4(F4(F4(F4(F4(F4(F4(F4(F4(F4(F4(F4(F4(F4(F4(F4(F4(F4(F4(F4(F4(F4(F4(F4(F4(F4(F4(F4(F4(F4(F4(F4(F4(F4(F4(F4(F4(F4(F4(F4(F4(F4(F4(F4(F4(F4(F4(F4(F4(F4(F4(F4(F4(F4(F4(F4(F4(F4(F4(F4(F4(F4(F4(F4(F4(F4(F4(F4(F4(F4(F4(F4(F4(F4(F4(F4(F4(F4(F4(F4(F4(F4(F4(F4(F4(F4(F4(F4(F4(F4(F4(F4(F4(F4(F4(F4(F4(F4(F4(F4(F4(F4(F4(F4(F4(F4(F4(F4(F4(F4(F4(F4(F4(F4(F4(F4(F4(F4(F4(F4(F4(F4(F4(F4(F4(F4(F4(F4(F4(F4(F4(F4(F4(F4(F4(F4(F4(F4(F4(F4(F4(F4(F4(F4(F4(F4(F4(F4(F4(F4(F4(F4(F4(F4(F4(F4(F4(F4(F4(F4(F4(F4(F4(F4(F4(F4(F4(F4(F4(F4(F4(F4(F4(F4(F4(F4(F4(F4(F4(F4(F4(F4(F4(F4(F4(F4(F4(F4(F4(F4(F4(F4(F4(F4(F4(F4(F4(F4(F4(F4(F4(F4(F4(F4(F4(