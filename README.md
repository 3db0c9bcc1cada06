# Changing instructions mid line

An HTTP service that releases revised factory instructions while units are partway down the line,
so that no unit misses or repeats an operation.
