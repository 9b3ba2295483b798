expect [1, 2, 3].map(count => every_split(count).size) == [1, 101, 5151]
