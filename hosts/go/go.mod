module carousel

go 1.24
