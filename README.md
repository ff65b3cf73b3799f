# apart
Reorders a list so that items that share a key stay a chosen distance apart.
