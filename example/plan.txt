rows 3
columns 3

every class
  panel row 1: Class {class}

class 3A
  panel row 2 column 1: Ms Okafor
