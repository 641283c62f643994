destination,calls
lost card,12
