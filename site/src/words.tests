expect [0, 359, 360, 1079, 1080].map(it => turns(it)) == ["0.00", "0.99", "1.00", "2.99", "3.00"]
expect [7, 164].map(it => centimeters(it)) == ["0.7 cm", "16.4 cm"]
expect [names([]), names([0]), names([0, 1, 2])] == ["", "Pip", "Pip, Dot and Fritz"]
expect effects(:coil) == "+12 spring, +3 curl, −8 balance"
