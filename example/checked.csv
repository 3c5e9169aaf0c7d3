auditor,page
Ana,/
Ana,/search
Ana,/checkout
Ana,/help
Ben,/
Ben,/search
Ben,/checkout
Ben,/help
Chi,/
Chi,/search
Chi,/checkout
