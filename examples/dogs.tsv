# A number, a word, its head and a label, divided by tabs.
1	Dogs	2	nsubj
2	chase	0	root
3	cats	2	obj
