expect by_key([5, -1, 5, 0]) == [1, 3, 0, 2]
expect by_key([]).is_empty()
