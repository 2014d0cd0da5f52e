rows 4
columns 3

book
  panel page 1: Hillside School

every class
  panel row 1: Class {class}

class 3A
  panel rows 2-3 column 1: Ms Okafor

class 3B
  panel row 2 column 2: Mr Lind
