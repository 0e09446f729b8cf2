# Database Burst Credits

An HTTP service that tracks the credits that small databases earn while idle and spend while busy.
