
608067709 17941 25 3 5233
