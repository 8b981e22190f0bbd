Ana Ruiz, grip, 07:00, 13:45, 14:15, 20:15
Bo Chen, camera operator, 07:00, 12:00, 12:30, 18:00
Cy Okafor, performer, 18:00, 22:00, 22:20, 24:40
END
