module joiner

go 1.24
