# Walk-in cooler controller

A simulated cold room and its controller, behind a line protocol over TCP.
