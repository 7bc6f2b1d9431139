Moodle is the university's learning platform. It runs on [[Runs on::web01]], and went live on
[[Went live::4 September 2023]]. It is kept in [[Located in::Room 202]].

<!-- Until 2022 it ran on [[Runs on::Hermes]]. -->
