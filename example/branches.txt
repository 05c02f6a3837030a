main
feature/login
Feature_Login
fix/Café-#12
