module quiettrack

go 1.24
