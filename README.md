# multigrid
Nonrepeating rhombus tilings of any rotational order, made from families of parallel lines by de Bruijn's multigrid method.
