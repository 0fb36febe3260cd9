
1456173508 11153 26 2 4842
