destination,calls
lost card,5
lost  card,7
