2027-01-06 10:00:00 INFO listening on port 8080
2027-01-06 10:00:01 INFO order 6 was saved
2027-01-06 10:00:02 ERROR order 7 was not saved
java.lang.IllegalStateException: could not execute
	at shop.Orders.save(Orders.java:41)
Caused by: java.io.IOException: disk full
	... 12 more
2027-01-06 10:00:03 WARN slow query
SELECT *
FROM orders
