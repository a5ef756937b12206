rows: 50 41 57 49 60 60 49 44 56 55 54 47 51 59 55 58 43 55 51 43 55 50 47 52 50 50 56 48 51 45 41 48 45 57 45 44 50 48 46 46 49 53 48 54 50 46 55 56 48 48 40 53 45 52 45 49 47 47 45 52 48 46 46 56 57 46 49 50 53 50 58 48 47 43 44 46 45 53 61 59 58 45 54 51 53 44 42 45 48 58 43 55 51 53 50 52 49 45 42 54
columns: 49 56 60 48 51 41 48 45 51 50 49 48 51 58 49 47 51 59 50 53 49 56 52 55 48 47 57 47 44 51 50 44 54 45 52 53 50 46 49 55 41 56 41 50 57 48 48 39 52 52 50 53 49 58 48 50 55 57 46 45 49 46 51 59 48 59 43 52 53 49 60 47 56 45 52 50 47 41 47 51 51 57 40 41 45 50 44 60 46 60 46 53 44 45 47 51 51 49 46 46
diagonal r1c1 to r100c100: 54
