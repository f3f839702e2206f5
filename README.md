# names
A compact snapshot of taken player names, which folds lookalikes together and finds the closest free number endings.
