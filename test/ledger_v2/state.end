
3177909807 2578 12 2 1730
