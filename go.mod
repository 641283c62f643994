module shortermenus

go 1.22
