# tastes
A Stet package that suggests what each person might choose next, from a history of who chose what.
