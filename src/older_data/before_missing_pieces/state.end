
3272159230 6225 18 2 3530
