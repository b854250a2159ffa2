
2898197560 5168 15 2 4352
