expect [0, 1, 26, 27].map(number => suffix_letters(number)) == ["", "a", "z", "aa"]
