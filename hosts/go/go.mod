module joiner

go 1.23
