serial_number,does_it_power_on,is_the_screen_damaged,describe_the_screen_damage,is_the_keyboard_damaged,how_many_drives,is_drive_wiped,is_drive_wiped#2
LT0001,y,yes,cracked corner,n,2,y,y
LT0002,n,,,,,,
LT0003,y,n,,n,two,,
LT0004,y,n,,,1,y,
LT0005,y,n,,n,1,n,
