# Milk Collection Statements

A dairy cooperative's HTTP service, on Postgres. It matches farm collections to tanker intakes and late lab results, pays provisionally, and corrects on the next statement.
