
1063530034 39205 59 2 6346
