The [[Has type::Date|date]] when a service opened. There is [[Is single-valued::true|only one]].
