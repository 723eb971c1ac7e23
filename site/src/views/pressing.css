.dining-table { cursor: pointer }
