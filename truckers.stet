// Simulates independent carriers that weigh a freight broker's offers, an hour at a time.
