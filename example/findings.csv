auditor,page,defect,category
Ana,/,logo-no-alt,images
Ana,/,hero-text-in-image,images
Ana,/,menu-trap,keyboard
Ana,/,no-skip-link,keyboard
Ana,/,carousel-no-keys,keyboard
Ana,/,pale-footer,contrast
Ana,/search,pale-footer,contrast
Ana,/search,search-no-label,forms
Ana,/search,thumbnails-no-alt,images
Ana,/search,filter-focus-lost,keyboard
Ana,/checkout,card-no-label,forms
Ana,/checkout,errors-not-announced,forms
Ana,/checkout,timeout-no-warning,forms
Ana,/checkout,pale-hints,contrast
Ana,/checkout,date-picker-mouse-only,keyboard
Ana,/help,diagram-no-alt,images
Ana,/help,accordion-no-keys,keyboard
Ben,/,logo-no-alt,images
Ben,/,hero-text-in-image,images
Ben,/,cannot-leave-menu,keyboard
Ben,/,pale-footer,contrast
Ben,/,cookie-banner-unreachable,keyboard
Ben,/search,search-no-label,forms
Ben,/search,pale-prices,contrast
Ben,/checkout,card-no-label,forms
Ben,/checkout,required-by-color-only,forms
Ben,/checkout,tab-order-jumps,keyboard
Ben,/help,diagram-no-alt,images
Chi,/,logo-unnamed,images
Chi,/,pale-footer,contrast
Chi,/search,thumbnails-no-alt,images
Chi,/search,sort-no-focus-ring,keyboard
Chi,/checkout,errors-not-announced,forms
Chi,/checkout,radios-no-group,forms
Chi,/checkout,pale-hints,contrast
