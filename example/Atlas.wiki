Atlas is the main web server. It stands in [[Located in::Room 101]], and hosts [[Hosts::Moodle]]
and the [[Hosts::library catalog]].
