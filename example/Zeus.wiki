Zeus is the spare server in [[Located in::Room 101]]. Since the summer it has hosted the
[[Hosts::library catalog]].
